// How things are named outside a build. A name is compared byte for byte, and means the same thing
// in every build.

import json { Json }
import sql { Row }

pub type AssetPath = Text where 1 <= it.size <= 1000

const separators = ascii_set(`/\;`)

// The server refuses any other name in a path, even if it's percent-encoded.
fn fits_in_url(name: Str) -> Bool {
  name.split_in(separators).all(part => part != "." and part != "..")
    and name.bytes.all(byte => byte >= ' ' and byte != 0x7f)
}

pub type LevelName = Text
  where 1 <= it.size <= 1000 and fits_in_url(it),
    "must be 1 to 1000 bytes, with no control characters, and no . or .. as a part"

// A reference, by the paths of its two assets.
pub data Link { from: AssetPath, to: AssetPath }
pub Link is Json

pub Link is Row {
  from as "source"
  to as "target"
}

// A person's own words for why they did something.
pub type Reason = Text
  where not it.is_blank() and it.char_count() <= 2000, "must be 1 to 2000 characters, and not blank"
