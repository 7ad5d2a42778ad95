// A collection whose copies share their items, so that it's cheap to keep every version of it.
//
// Each item is filed under a hash, whose bits spell a path from the root, lowest first. It lies at
// the first place on that path that was free. So if no two hashes are equal, no path has more than
// 65 items.

pub type Trie<T: Owned> = empty | node(item: Frozen<T>, even: Frozen<Trie<T>>, odd: Frozen<Trie<T>>)

pub spec fn Trie.items(self) -> [T] {
  :node(item, even, odd) = self else return []
  [item.value] + even.items() + odd.items()
}

// The items on this hash's path.
pub spec fn Trie.path(self, hash: u64) -> [T] {
  claim every item in result { @items().has(item) }

  :node(item, even, odd) = self else return []
  [item.value] + if hash % 2 == 0 { even.path(hash / 2) } else { odd.path(hash / 2) }
}

pub fn Trie.with_item(self, hash: u64, take new: T) -> Trie<T> {
  claim is_permutation(result.items(), @items() + [new])
  claim result.path(hash).has(new)
  claim every other: u64 {
    every item in @path(other) { result.path(other).has(item) }
  }

  match self {
    :empty => :node(Frozen.of(new), Frozen.of(:empty), Frozen.of(:empty))
    :node(item, even, odd) if hash % 2 == 0 =>
      :node(item, Frozen.of(even.with_item(hash / 2, new)), odd)
    :node(item, even, odd) => :node(item, even, Frozen.of(odd.with_item(hash / 2, new)))
  }
}

pub fn Trie.find(self, hash: u64, is_wanted: fn(T) -> Bool) -> read T? {
  claim if result is some(item) {
    @path(hash).has(item) and is_wanted(item)
  } else {
    every item in @path(hash) { not is_wanted(item) }
  }

  :node(item, even, odd) = self else return none
  if is_wanted(item.value) { return item.value }
  if hash % 2 == 0 { even.find(hash / 2, is_wanted) } else { odd.find(hash / 2, is_wanted) }
}

// The least of the items' scores, leaving out those that have none. It visits every item.
pub fn Trie.least(self, score: fn(T) -> Int?) -> Int? {
  claim result is none or any item in @items() { score(item) == result }
  claim every item in @items() {
    if score(item) is some(other) { result is some(least) and least <= other }
  }

  :node(item, even, odd) = self else return none
  lesser(score(item.value), lesser(even.least(score), odd.least(score)))
}

fn lesser(a: Int?, b: Int?) -> Int? {
  if a is some(first) and b is some(second) { min(first, second) } else { a else b }
}

pub fn Trie.list<T: Copy>(self) -> List<T> {
  claim identical(result, @items())

  :node(item, even, odd) = self else return []
  [item.value] + even.list() + odd.list()
}
