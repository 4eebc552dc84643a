// Puts what the rack knows into words.
import printf
import unicode
import ./history
import ./rack { BuildId, ConsoleId, Job, Rack, Run }
import ./schedule
import ./verdicts

// The report that a build's author reads.
pub fn for_author(rack: Rack, id: BuildId) -> Text {
  build = rack.builds[id]
  var report = "{build.name.title}, by {build.name.author} (build {build.name.digest})\n"
  report.add("Power cycles used: {describe_cycles(rack, id)}\n")
  if build.is_shelved { report.add("Shelved. A retest starts it again.\n") }
  for revision in revisions(rack) {
    report.add("\nRevision {revision}: {describe_verdict(rack, id, revision)}\n")
    if build.passes_asked > 1 {
      report.add("  Passes: {verdicts.count_passes(rack, id, revision)} of {build.passes_asked}\n")
    }

    report.add(list_runs(rack, verdicts.runs_on(rack, id, revision)))
  }

  report
}

// Every console and every build, for the operator.
pub fn overview(rack: Rack) -> Text {
  var consoles: List<List<Text>> = [["CONSOLE", "REVISION", "STANDING", "JOB"]]
  for console in rack.consoles {
    job = if console.job is some(current) { describe_job(rack, current) } else { "-" }
    consoles.push([console.name, console.revision, console.standing.text, job])
  }

  columns = revisions(rack)
  var builds: List<List<Text>> = [["BUILD", "POWER CYCLES"]]
  builds[0].extend(columns)
  for id: BuildId, build in rack.builds {
    remark = if build.is_shelved { ", shelved" } else { "" }
    var row: List<Text> = [build.name.text(), "{describe_cycles(rack, id)}{remark}"]
    for revision in columns { row.push(brief_verdict(rack, id, revision)) }
    builds.push(row)
  }

  "{unicode.format_table(consoles, [])}\n{unicode.format_table(builds, [])}"
}

pub fn describe_job(rack: Rack, job: Job) -> Text {
  match job {
    :power_cycle => "power cycle"
    :check => "known good program"
    :run(build) => rack.builds[build].name.text()
  }
}

fn describe_cycles(rack: Rack, build: BuildId) -> Text {
  "{rack.cycles_used(build)} of {rack.builds[build].allowance}"
}

spec fn vouches_for(rack: Rack, id: ConsoleId, revision: Str) -> Bool {
  verdicts.is_of_revision(rack, id, revision)
    and (not history.is_removed(rack.events, id) or history.has_passed_check(rack.events, id))
}

fn revisions(rack: Rack) -> List<Text> {
  // A revision that was only ever a slip in the list leaves no trace, and no other is left out.
  claim every revision in result {
    any id: ConsoleId { vouches_for(rack, id, revision) }
  }

  claim every id: ConsoleId, console in rack.consoles {
    if vouches_for(rack, id, console.revision) { result.has(console.revision) }
  }

  var shown = List<Text>()
  for id: ConsoleId, console in rack.consoles {
    if console.standing is not :removed or console.has_passed_check() {
      shown.push_unique(console.revision)
    }
  }

  shown.sorted()
}

fn brief_verdict(rack: Rack, build: BuildId, revision: Str) -> Text {
  word = verdicts.judge(rack, build, revision).word()
  asked = rack.builds[build].passes_asked
  if asked == 1 { return word }
  "{word} ({verdicts.count_passes(rack, build, revision)}/{asked})"
}

fn describe_verdict(rack: Rack, build: BuildId, revision: Str) -> Text {
  verdict = verdicts.judge(rack, build, revision)
  grounds = match verdict {
    :passed => return verdict.word()
    :blamed(one, other) =>
      "It failed on {one.name} and {other.name}, and both then passed the known good program."
    :inconclusive => why_inconclusive(rack, build, revision)
  }

  "{verdict.word()}. {grounds}"
}

fn why_inconclusive(rack: Rack, build: BuildId, revision: Str) -> Str {
  if schedule.is_running(rack, build, revision) { return "It's running now." }

  evidence = verdicts.runs_on(rack, build, revision).map(run => verdicts.weigh(rack, run))
  if evidence.has(:unchecked_failure) { return "A console that it failed on is being checked." }
  if not verdicts.is_short_of_passes(rack, build, revision) {
    return "It passed on one console, but failed on another that seems healthy."
  }

  if not rack.builds[build].has_file {
    return unless_shelved(rack, build, "The rack has lost its file, so please submit it again.")
  }

  if rack.cycles_used(build) >= rack.builds[build].allowance {
    return "It has used up its power cycles."
  }

  var could_return = false
  for id: ConsoleId, console in rack.consoles {
    if console.revision != revision or not schedule.suits(rack, build, id) { continue }
    match console.standing {
      :in_service | :suspect => return unless_shelved(rack, build, "It's waiting for its turn.")
      :withdrawn => could_return = true
      :removed => {}
    }
  }

  if could_return {
    unless_shelved(rack, build, "It's waiting for a withdrawn console to return.")
  } else {
    "No console of this revision is left to try."
  }
}

// A shelved build isn't waiting for anything.
fn unless_shelved(rack: Rack, build: BuildId, reason: Str) -> Str {
  if rack.builds[build].is_shelved { "It was shelved." } else { reason }
}

// A console's passes share one line, where its first was.
fn list_runs(rack: Rack, runs: [Run]) -> Text {
  var lines = "", has_passed = Set<ConsoleId>()
  for run in runs {
    var times = 1
    if run.outcome is :passed {
      if has_passed.has(run.console) { continue }
      has_passed.add(run.console)
      times = runs.count(other => other.console == run.console and other.outcome is :passed)
    }

    repeats = if times > 1 { " {times} times" } else { "" }
    lines.add("  - {describe_run(rack, run)}{repeats}\n")
  }

  lines
}

fn describe_run(rack: Rack, run: Run) -> Text {
  console = rack.consoles[run.console].name
  remark = match verdicts.weigh(rack, run) {
    :pass | :unchecked_failure => ""
    :confirmed_failure => " ({console} then passed the known good program)"
    :reopened_failure => " (doesn't count, as {console} was later withdrawn)"
    :nothing => " (doesn't count)"
  }

  // The reason for a failure is the game's own text.
  "On {console} it {printf.replace_control_chars(run.outcome.text())}{remark}"
}
