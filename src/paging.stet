// Reading a list a page at a time.
//
// A rename can move an item past someone who is between two pages, or show it to them again. So
// where a list can depend on objectives' names, its `next` says which rename was the team's latest.
import crc
import error
import server/db { Tx }
import server/owned
import server/row
import ./access { Member }

pub const max_page_size = 200

// Reads a list's `after` and `limit` from the query string.
pub type Paging = owned.Wanted<max_page_size>

// The page to ask the database for, and the naming that was the team's latest rename, or else 0.
pub type Place { pub readonly request: db.PageRequest, last_rename: Int }

// Fails with 409 if the list goes by the current names, and one has changed since the last page.
// The page has to be read from the same snapshot.
pub fn find_place(edit tx: Tx, member: Member, paging: Paging, goes_by_names: Bool) -> Place {
  last_rename = row.required(
    tx.one<Int>("select coalesce(max(until), 0) from {access.objective_names(member)}")
  )

  var request = paging.page()
  if request.after is some(after) {
    bookmark = Bookmark.parse(after) else fail error.bad_request(
      "after has to be the value of next from an earlier page in this order"
    )
    if goes_by_names and bookmark.last_rename != last_rename { fail names_changed() }
    request.after = bookmark.cursor
  }

  Place { request, last_rename }
}

fn names_changed() -> error.Error {
  error.conflict(
    "an objective was renamed, so start again from the first page",
    code: "names_changed",
  )
}

// Returns the reply's `next`, given the one that came with the database's page.
pub fn Place.next(self, found: Text?) -> Text? {
  // A list doesn't end early, and goes on from where the database stopped.
  claim if found is some(cursor) {
    result is some(next) and next.ends_with(cursor)
  } else {
    result is none
  }

  found.map(cursor => Bookmark { last_rename: @last_rename, cursor }.text())
}

data Bookmark { last_rename: Int, cursor: Text }

// The checksum keeps one that's damaged from being taken for a rename.
fn Bookmark.text(self) -> Text {
  "{@last_rename}-{crc.crc32(0, "{@last_rename}-{@cursor}")}-{@cursor}"
}

fn Bookmark.parse(text: Str) -> Bookmark? {
  (last_rename, rest) = text.cut('-')
  (_, cursor) = (try rest).cut('-')
  bookmark = Bookmark { last_rename: try last_rename.to_int(), cursor: try cursor }
  if bookmark.text() == text { bookmark } else { none }
}
