// How things are named outside a build. A name is compared byte for byte, and means the same thing
// in every build.

import json { Json }

pub type AssetPath = Text where 1 <= it.size <= 1000

// A level's name goes in a URL, where "." and ".." would name something else.
pub type LevelName = Text
  where 1 <= it.size <= 1000 and it != "." and it != "..",
    "must be 1 to 1000 bytes, and not just one or two dots"

// A reference, by the paths of its two assets.
pub data Link { from: AssetPath, to: AssetPath }
pub Link is Json

// A person's own words for why they did something.
pub type Reason = Text
  where not it.is_blank() and it.char_count() <= 2000, "must be 1 to 2000 characters, and not blank"
