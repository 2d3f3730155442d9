// The party that the page's address asks for, as in `?party=2`.
import router
import ./rules/evening { Party }

pub fn party() -> Party? { Party.of(try (try router.query("party")).to_int()) }

// The address asks for a party, but not by a number that any party has.
pub fn is_smudged() -> Bool { router.query("party") is not none and party() is none }

// Only the query goes, since the site may be in a folder.
pub fn drop() {
  if router.query("party") is not none { router.replace("?") }
}
