// What several routes' requests and replies have in common.
import crc
import error
import json { Json }
import unicode
import url
import server/http { Request }
import server/store
import ../samples { Period, all_time }

pub type Reason = Text
  where it.size <= 2_000 and not unicode.trim(it).is_empty(), "must say why, in at most 2,000 bytes"

pub type PageSize = Int where 1 <= it <= 1_000

pub data Paging { cursor: Text = "", limit: PageSize = 1_000 }
pub Paging is http.Query

// One page of a list. `next` is the cursor for the page after it, if there is one.
pub data Listing<T: Owned> { items: List<T>, next: Text? }
pub Listing<T: Json> is Json { writes_null = true }

// The store starts again from the top if it can't read a position, and takes one from any list over
// the same table. So a cursor is its position with a checksum, which also covers the list's path.
pub fn page<K: store.SavedKey, V: Copy + Owned, In: store.Place<V>, T: Owned>(
  request: Request,
  take rows: store.Iter<K, V, In>,
  paging: Paging,
  to_item: fn(K, V) -> T?,
) -> Listing<T> {
  require not rows.has_started

  (position, _) = paging.cursor.cut_last('.')
  if not paging.cursor.is_empty() and paging.cursor != cursor_for(request.path, position) {
    fail invalid("cursor", "isn't one that this list gave")
  }

  found = rows.page<T>(position, paging.limit, to_item)
  Listing { items: found.items, next: found.next.map(next => cursor_for(request.path, next)) }
}

fn cursor_for(path: Str, position: Str) -> Text {
  checksum = crc.crc32(0, "{path}?{position}")
  "{position}.{checksum.hex(8)}"
}

// A 400 that names the field at fault.
pub fn invalid(field: Str, take reason: error.Sentence) -> error.Error {
  error.with_field(error.bad_request(reason), field)
}

// The library ignores a name that isn't one of the query's fields, so a misspelled filter would
// give a client more than it asked for.
pub fn refuse_unknown_names<Q: record of Owned>(request: Request, _query: Q) {
  var known = Set<Text>()
  for field in Q { known.add(field.name) }

  (_, sent) = request.target().cut('?')
  for param in url.parse_query(sent else "") {
    if not known.has(param.name) {
      fail invalid(param.name, "isn't a name that this route takes")
    }
  }
}

// The times from `from` up to but not including `to`. An end that's left out is open.
pub fn period(from: Moment?, to: Moment?) -> Period {
  if from is some(start) and to is some(end) and end < start {
    fail invalid("to", "is before from")
  }

  Period { from: from else all_time.from, to: to else all_time.to }
}
