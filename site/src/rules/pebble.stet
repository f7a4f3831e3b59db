// All that a race leaves behind. The agate itself isn't here, since its number gives that again.
import ./agate { Height }
import ./claims { Claim }

pub data Pebble { heights: List<Height>, claims: List<Claim> }
