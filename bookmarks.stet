// Names for the moments that matter.
part of rewind

pub data Bookmark { name: Text, moment: Size }

// Holds a moment until the bookmark is removed. A name that's in use is refused, since moving it
// would silently give up the moment that it held.
pub fn Device.add_bookmark(edit self, name: Str, moment: Int)
    fails Lost | NameTaken | NoSuchMoment {
  spec is_free = (old self).bookmark(name) is none
  claim succeeds == (is_free and (old self).remains(moment)) and @has_kept_all_but(none, old self)
  claim if succeeds { @bookmark(name) == moment } else { identical(self, old self) }
  claim every other: Text {
    other == name or @bookmark(other) == (old self).bookmark(other)
  }

  claim (fails Lost) == (is_free and 0 <= moment <= @now and not (old self).remains(moment))
  claim if fails Lost(lost) { lost.moment == moment and @has_lost(lost) }
  claim identical(@views, old @views)

  if @bookmarked.get(name) is some(held) { fail NameTaken { name, moment: held } }
  @check_retained(moment)
  @bookmarked[name] = moment
  @retention.pin(moment)
}

pub fn Device.remove_bookmark(edit self, name: Str) fails NoSuchBookmark {
  spec held = (old self).bookmark(name)
  claim succeeds == (held is not none) and @has_kept_all_but(held, old self)
  claim every each: Text {
    @bookmark(each) == if each == name { none } else { (old self).bookmark(each) }
  }

  claim identical(@views, old @views)

  moment = @bookmarked.swap_remove(name) else fail NoSuchBookmark { name }
  @retention.unpin(moment)
}

// Opens a view of a bookmark's moment. It stays open even if the bookmark is removed.
pub fn Device.open_bookmark(edit self, name: Str) -> View fails NoSuchBookmark {
  claim succeeds == (@bookmark(name) is not none) and @has_kept_all_but(none, old self)
  claim if succeeds {
    @bookmark(name) == result.moment and @has_opened(result, old self)
  } else {
    identical(self, old self)
  }

  claim identical(@bookmarked, old @bookmarked)

  moment = @bookmarked.get(name) else fail NoSuchBookmark { name }
  @new_view(moment)
}

// Lists the bookmarks by moment, and then by name.
pub fn Device.bookmarks(self) -> List<Bookmark> {
  all = @bookmarked.map((name, moment) => Bookmark { name, moment })
  all.sorted_by(bookmark => (bookmark.moment, bookmark.name[..]))
}
