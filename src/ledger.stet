// The account of one folder's entries. Everything is counted here, so this is what makes an entry
// count once however often it's reported.
import ./totals { Facts, Totals }

data Counted { name: Text, facts: Facts }

pub type Ledger {
  pub readonly totals: Totals = Totals {},
  pub readonly is_fully_listed: Bool = false,
  // The names that have been listed, and have had no answer yet.
  pub readonly waiting: Set<Text> = Set(),
  // The names that have had an answer. They're kept only while the folder may be listed again, so
  // that a survey doesn't hold every name in the tree.
  answered: Set<Text> = Set(),
  counted: ProofOnly<List<Counted>> = proof_only([]),
}
  // No name is counted twice.
  claim every i in 0..@counted.size {
    every j in 0..i { @counted[i].name != @counted[j].name }
  }

  // The totals are those of the counted names, and nothing else.
  claim @totals.files == @counted.count(entry => entry.facts.kind == :file)
  claim @totals.folders == @counted.count(entry => entry.facts.kind == :folder)
  claim @totals.links == @counted.count(entry => entry.facts.kind == :link)
  claim @totals.others == @counted.count(entry => entry.facts.kind == :other)
  claim @totals.file_bytes
    == @counted.sum(entry => if entry.facts.kind == :file { entry.facts.bytes } else { 0 })

  // A counted name can't come to wait again.
  claim every entry in @counted {
    not @waiting.has(entry.name) and (@is_fully_listed or @answered.has(entry.name))
  }

pub spec fn Ledger.has_subfolder(self, name: Text) -> Bool {
  any entry in @counted { entry.name == name and entry.facts.kind == :folder }
}

pub spec fn Ledger.has_counted(self, name: Text) -> Bool {
  any entry in @counted { entry.name == name }
}

// Whether a listing can no longer bring this name in as a new one.
pub spec fn Ledger.has_seen(self, name: Text) -> Bool {
  @is_fully_listed or @waiting.has(name) or @answered.has(name)
}

pub fn Ledger.new() -> Ledger { Ledger {} }

// Takes a name from a listing, and returns whether it's new.
pub fn Ledger.list(edit self, name: Text) -> Bool {
  claim result == not (@is_fully_listed or (old @waiting).has(name) or @answered.has(name))
  claim every other: Text {
    @waiting.has(other) == ((old @waiting).has(other) or (result and other == name))
  }

  not @is_fully_listed and not @answered.has(name) and @waiting.add(name)
}

pub fn Ledger.end_listing(edit self) {
  claim @is_fully_listed and @waiting == old @waiting

  @is_fully_listed = true
  @answered = Set()
}

// Takes the answer for a name, which has no facts if the system gave an error. Returns
// whether that name was waiting for one.
pub fn Ledger.answer(edit self, name: Text, facts: Facts?) -> Bool {
  claim result == (old @waiting).has(name)
  claim every other: Text {
    @waiting.has(other) == ((old @waiting).has(other) and other != name)
  }

  claim if result and facts is some(found) {
    @counted == old @counted + [Counted { name, facts: found }]
  } else {
    @counted == old @counted
  }

  if not @waiting.has(name) { return false }
  @waiting.swap_remove(name)
  if @waiting.is_empty() { @waiting = Set() }  // An emptied set would keep its memory.
  if not @is_fully_listed { @answered.add(name) }
  if facts is some(found) {
    @totals.count(found)
    @counted = proof_only(@counted + [Counted { name, facts: found }])
  }

  true
}
