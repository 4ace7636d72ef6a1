// Which limits on a block's size are allowed, and the errors for the others.

part of layout

// The time to try every size up to a limit grows with its square.
const largest_limit = 10_000

// The limit on a block's size leaves no room for a byte. Both numbers are in bytes.
pub data LimitTooSmall { limit: Int, least: Int }

LimitTooSmall is Shown {
  fn text(self) -> Text {
    "a block limit of {@limit} bytes is too small: the least is {@least}"
  }
}

// The limit on a block's size is more than this alphabet allows. Both numbers are in bytes.
pub data LimitTooLarge { limit: Int, largest: Int }

LimitTooLarge is Shown {
  fn text(self) -> Text {
    "a block limit of {@limit} bytes is too large: this alphabet allows at most {@largest}"
  }
}

// Whether some small block's symbols hold exactly its bits, so that the search stops there.
fn can_waste_nothing(radix: Radix) -> Bool { radix <= 256 and radix.is_power_of_two() }

fn refuse_bad_limit(radix: Radix, limit: Int) fails LimitTooSmall | LimitTooLarge {
  if limit < 1 { fail LimitTooSmall { limit, least: 1 } }
  if limit > largest_limit and not can_waste_nothing(radix) {
    fail LimitTooLarge { limit, largest: largest_limit }
  }
}

// The rest of this file is only for the claims.

pub spec fn is_allowed_limit(symbols: Int, limit: Int) -> Bool {
  limit >= 1 and (limit <= 10_000 or symbols is 2 | 4 | 8 | 16 | 32 | 64 | 128 | 256)
}
