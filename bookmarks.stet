// Names for the moments that matter.
part of rewind

pub data Bookmark { name: Text, moment: Size }

// Holds a moment until the bookmark is removed. A name that's in use is refused, since moving it
// would silently give up the moment that it held.
pub fn Device.add_bookmark(edit self, name: Str, moment: Int)
    fails Lost | NameTaken | NoSuchMoment {
  if @bookmarked.get(name) is some(held) { fail NameTaken { name, moment: held } }
  @check_retained(moment)
  @bookmarked[name] = moment
  @retention.pin(moment)
}

pub fn Device.remove_bookmark(edit self, name: Str) fails NoSuchBookmark {
  moment = @bookmarked.swap_remove(name) else fail NoSuchBookmark { name }
  @retention.unpin(moment)
}

// Opens a view of a bookmark's moment. It stays open even if the bookmark is removed.
pub fn Device.open_bookmark(edit self, name: Str) -> View fails NoSuchBookmark {
  moment = @bookmarked.get(name) else fail NoSuchBookmark { name }
  @new_view(moment)
}

// Lists the bookmarks by moment, and then by name.
pub fn Device.bookmarks(self) -> List<Bookmark> {
  all = @bookmarked.map((name, moment) => Bookmark { name, moment })
  all.sorted_by(bookmark => (bookmark.moment, bookmark.name[..]))
}
