// Rehearsals: the operator's --stall rules, and where they tell each job's helper to stall.
import ./protocol { Job, StallPoint }

type Target = entry | opening | listing | branch
type Times = Size where it >= 1

// Each step that the rule covers stalls the first `times` times, or else always.
pub data Rule { target: Target, times: Times?, path: List<Text> }

pub Rule is Shown {
  fn text(self) -> Text {
    times = @times.map(count => ":{count}") else ""
    "{@target.name}{times}={if @path.is_empty() { "." } else { @path.join("/") }}"
  }
}

pub Rule is FromText {
  misfit = "must be KIND=PATH or KIND:TIMES=PATH, where KIND is entry, opening, listing or branch, and PATH is relative to FOLDER"

  fn read(text: Str) -> Rule? {
    (head, some(path_text)) = text.cut('=') else return none
    (target, count) = head.cut(':')
    var times: Times? = none
    if count is some(digits) { times = try Times.of(try digits.to_int()) }

    path: List<Text> =
      path_text.split('/').filter(name => name != "" and name != ".").map(name => copy name)
    if path_text.is_empty() or path_text.starts_with("/") or path.has("..") { return none }
    Rule { target: try Target.from_name(target), times, path }
  }
}

// The stalls are counted here, since a helper doesn't outlive its stall.
pub type Rehearsal {
  pub readonly rules: List<Rule>,
  matched: Set<Rule> = Set(),
  // How often each step that a rule covers has been tried.
  tries: Map<(Target, List<Text>), Int> = Map(),
}

pub fn Rehearsal.new(take rules: List<Rule>) -> Rehearsal { Rehearsal { rules } }

// Returns the first point in this job where a stall is due, and counts that stall.
pub fn Rehearsal.next_stall(edit self, job: Job) -> StallPoint? {
  // A real survey never tells a helper to stall.
  claim if (old @rules).is_empty() { result is none }

  if @rules.is_empty() { return none }
  for depth in 0..=job.folder.size {
    if @take_stall(:opening, job.folder[..depth]) { return :opening(depth) }
  }

  match job.work {
    :list => if @take_stall(:listing, job.folder) { return :listing }
    :examine(names) => for name in names {
      if @take_stall(:entry, copy job.folder + [name]) { return :entry(name) }
    }
  }

  none
}

// Counts a try of this step, and returns whether any rule stalls it.
fn Rehearsal.take_stall(edit self, target: Target, path: [Text]) -> Bool {
  covering = @rules.filter(rule => rule.covers(target, path))
  if covering.is_empty() { return false }
  @matched.extend(covering)
  edit tries = @tries.get_or_insert((target, copy path), 0)
  tries += 1
  covering.any(rule => rule.times.map(times => tries <= times) else true)
}

fn Rule.covers(self, target: Target, path: [Text]) -> Bool {
  if @target != :branch { return target == @target and path == @path }
  target == :entry and path.size > @path.size and path[..@path.size] == @path
}

// The rules that have matched nothing, perhaps because of a mistyped path.
pub fn Rehearsal.unused_rules(self) -> List<Rule> { @rules.filter(rule => not @matched.has(rule)) }

expect Rule.read("entry:2=./a//b=c:d/") == Rule { target: :entry, times: 2, path: ["a", "b=c:d"] }
expect Rule.read("branch=.") == Rule { target: :branch, times: none, path: [] }

test "a malformed rule is rejected" {
  expect Rule.read(each("a", "entry=", "file=a", "entry:0=a", "entry:=a", "entry=/a", "entry=../a"))
    is none
}

test "a branch stalls each entry below it as often as it's told to, but not itself" {
  var rehearsal = Rehearsal.new([Rule { target: :branch, times: 1, path: ["old"] }])
  expect rehearsal.next_stall(Job { folder: [], work: :examine(["old", "older"]) }) is none
  expect rehearsal.unused_rules().size == 1

  job = Job { folder: ["old", "1999"], work: :examine(["a", "b"]) }
  expect rehearsal.next_stall(job) == :entry("a")
  expect rehearsal.next_stall(job) == :entry("b")
  expect rehearsal.next_stall(job) is none and rehearsal.unused_rules().is_empty()
}

test "rules together stall just the tries that one of them would stall alone" (
  picks: List<(Target, u8, u8)>,
  tries: List<(Target, u8)>,
) {
  paths: List<List<Text>> = [[], ["a"], ["a", "b"]]
  rules = picks.map(((target, times, at)) => Rule {
    target,
    times: Times.of(Int(times) % 4),
    path: paths[Int(at) % 3],
  })

  var together = Rehearsal.new(rules), alone = rules.map(rule => Rehearsal.new([rule]))
  for (target, at) in tries {
    path = paths[Int(at) % 3]
    var is_due = false
    for edit rehearsal in alone {
      if rehearsal.take_stall(target, path) { is_due = true }
    }

    expect together.take_stall(target, path) == is_due
  }

  expect together.unused_rules() == alone.flat_map(rehearsal => rehearsal.unused_rules())
}
