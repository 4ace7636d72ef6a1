// # Bytes in any alphabet
// A binary-to-text codec for an alphabet of your choice.

pub module
