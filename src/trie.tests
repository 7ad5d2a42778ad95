test "each version has just the items that were added up to it" (hashes: List<u64>) {
  var versions: List<Trie<Int>> = [:empty]
  for at, hash in hashes { versions.push(versions[at].with_item(hash, at)) }
  for size, version in versions {
    expect version.list().sorted() == List.filled_by(size, at => at)
    for at, hash in hashes {
      expect (version.find(hash, item => item == at) is not none) == (at < size)
    }
  }
}

test "items with the same hash are all kept" {
  hash = each(u64(0), 5, u64.max_value())
  var trie: Trie<Int> = :empty
  for number in 0..100 { trie = trie.with_item(hash, number) }
  for number in 0..100 { expect trie.find(hash, item => item == number) == number }
}
