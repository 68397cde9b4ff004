test "each size is copied exactly, and nothing beside it is touched" {
  for size in [0, 1, 63, 64, 65, 511, 512, 513, 1024, 1087, 1088, 4096, 4099] {
    from = List.filled_by(size, at => u8(at % 251))
    var loaded = List.filled(size + 2, u8(255)), stored = copy loaded
    load(edit loaded[1..size + 1], from)
    store(edit stored[1..size + 1], from)
    expect loaded == concat([[u8(255)], from, [u8(255)]]) and stored == loaded

    var appended: List<u8> = [255]
    append(edit appended, from)
    expect appended == loaded[..size + 1]
  }
}
