// Writes the conversation out as a script, followed by a summary. The journal's own remarks go in a
// heading, and a voice's words go on a line of their own, after a bar.
import ./agenda
import ./journal { EntryId, Journal, ProposalNumber, Response, VoiceId }
import ./objections
import ./outcomes
import ./proposals { has_accepted, still_accepts, still_objects }

pub fn text(journal: Journal) -> Text {
  // Every entry is in it.
  claim every id in 0..journal.entries.size { result.contains(speech(journal, id)) }

  // A conversation that was cut short says so.
  claim if agenda.next_turn(journal) is some(:opening(_) | :reply(_) | :reconsider(_)) {
    result.ends_with("(It stops here, with more still to be heard.)\n\n" + summary(journal))
  }

  var script = "A CHOIR OF ONE\n{journal.question}\nVoices: {journal.voices.join(", ")}\n\n"
  script += "THE CONVERSATION\n\n"
  for id in 0..journal.entries.size {
    invariant every earlier in 0..id { script.contains(speech(journal, earlier)) }

    script += speech(journal, id) + "\n"
  }

  if agenda.next_turn(journal) is not some(:floor(_)) {
    script += "(It stops here, with more still to be heard.)\n\n"
  }

  script + summary(journal)
}

// The only place where words are shown as a voice's. Prompts replay lines through it too.
pub fn speech(journal: Journal, id: EntryId) -> Text {
  claim if journal.entries[id].voice is some(voice) {
    result.starts_with("[{id + 1}] {journal.voices[voice]} ")
  }

  // It ends with the entry's words. An entry that has none ends with its heading.
  claim match journal.entries[id].act {
    :statement(words) | :wording(_, words) => result.ends_with(":\n  | {words}\n")
    :response(_, :agree(some(words)) | :object(words) | :condition(words)) =>
      result.ends_with(":\n  | {words}\n")
    :response(to, _) => result.ends_with(" [{to + 1}].\n")

    // The writer's own line is in no voice's name, and quotes no words.
    :ruling(on, :decide) =>
      result == "[{id + 1}] (You decide on proposal {journal.proposal_of(on)} [{on + 1}].)\n"
    :ruling(on, :drop) =>
      result == "[{id + 1}] (You set aside proposal {journal.proposal_of(on)} [{on + 1}].)\n"
    :arrival(name) => result == "[{id + 1}] (You bring in {name}.)\n"
  }

  entry = journal.entries[id]
  voice = entry.voice else return "[{id + 1}] (You {stage_direction(journal, id)}.)\n"
  heading = "[{id + 1}] {journal.voices[voice]} {stage_direction(journal, id)}"
  if entry.words() is some(words) { "{heading}:\n  | {words}\n" } else { "{heading}.\n" }
}

fn stage_direction(journal: Journal, id: EntryId) -> Text {
  match journal.entries[id].act {
    :statement(_) => "says"
    :wording(proposal, _) => {
      is_edit = journal.entries[..id].any(
        entry => entry.act is :wording(earlier, _) and earlier == proposal
      )
      "{if is_edit { "rewords" } else { "puts forward" }} proposal {proposal}"
    }
    :response(to, response) => {
      subject: Text = match (response, journal.entries[to].act) {
        (:stand | :withdraw, _) => "its objection"
        (_, :wording(proposal, _)) => "proposal {proposal}"
        else => journal.voices[journal.voice_of(to)]
      }

      "{verb(response)} {subject} [{to + 1}]"
    }
    :ruling(on, :decide) => "decide on proposal {journal.proposal_of(on)} [{on + 1}]"
    :ruling(on, :drop) => "set aside proposal {journal.proposal_of(on)} [{on + 1}]"
    :arrival(name) => "bring in {name}"
  }
}

table verb(response: Response) -> Str {
  :agree(_)     => "agrees with"
  :object(_)    => "objects to"
  :condition(_) => "sets a condition for"
  :pass         => "gives no reply to"
  :stand        => "stands by"
  :withdraw     => "withdraws"
  :revisit      => "asks to revisit"
}

pub fn summary(journal: Journal) -> Text {
  decided = outcomes.wordings(journal, :decided).map(wording => decided_proposal(journal, wording))
  agreed = outcomes.wordings(journal, :agreed).map(wording => agreed_proposal(journal, wording))
  var remaining =
    outcomes.wordings(journal, :open).map(wording => proposal_with_positions(journal, wording))
  for id in outcomes.other_objections(journal) {
    line = objections.line_objected_to(journal, id)
    remaining.push(speech(journal, line) + indented(open_objection(journal, id)))
  }

  aside =
    outcomes.wordings(journal, :set_aside).map(wording => proposal_with_positions(journal, wording))
  var sections = List<Text>()
  if not decided.is_empty() { sections.push(section("DECIDED", decided)) }
  sections.push(section("AGREED", agreed))
  sections.push(section("REMAINING DISAGREEMENTS", remaining))
  if not aside.is_empty() { sections.push(section("SET ASIDE", aside)) }
  sections.join("\n")
}

fn decided_proposal(journal: Journal, wording: EntryId) -> Text {
  // A decision never passes for the voices' yes.
  claim if every voice in 0..journal.voices.size { has_accepted(journal, voice, wording) } {
    result == "{speech(journal, wording)}  It is agreed.\n"
  } else {
    result.starts_with("{speech(journal, wording)}  It isn't agreed: ")
  }

  names = proposals.without_yes(journal, wording).map(voice => journal.voices[voice])
  verdict: Text = if names.is_empty() {
    "It is agreed."
  } else {
    "It isn't agreed: there's no yes from {names.join(", ")}."
  }

  "{speech(journal, wording)}  {verdict}\n"
}

fn agreed_proposal(journal: Journal, wording: EntryId) -> Text {
  var shown = speech(journal, wording) + "  Every voice can live with it.\n"
  for voice in 0..journal.voices.size {
    :accepts(yes) = proposals.position(journal, voice, wording) else panic("every voice accepts it")
    shown += indented(words_of_yes(journal, yes))
  }

  shown
}

pub fn proposal_with_positions(journal: Journal, wording: EntryId) -> Text {
  var shown = speech(journal, wording)
  for voice in 0..journal.voices.size { shown += indented(stance(journal, voice, wording)) }
  shown
}

fn stance(journal: Journal, voice: VoiceId, wording: EntryId) -> Text {
  claim if has_accepted(journal, voice, wording) {
    // A yes may come with a proviso, so it's never reported without its words.
    any id, entry in journal.entries {
      still_accepts(journal, voice, wording, id)
        and result
          == "{journal.voices[voice]} can live with it.\n"
            + if entry.act is :response(_, :agree(some(_))) { speech(journal, id) } else { "" }
    }
  } else if any id in 0..journal.entries.size { still_objects(journal, voice, wording, id) } {
    every id in 0..journal.entries.size {
      if still_objects(journal, voice, wording, id) { result.contains(speech(journal, id)) }
    }
      and any id in 0..journal.entries.size {
        still_objects(journal, voice, wording, id) and result.starts_with(speech(journal, id))
      }
  } else {
    // Silence never reads as a yes.
    result == "{journal.voices[voice]} hasn't decided.\n"
  }

  name = journal.voices[voice]
  match proposals.position(journal, voice, wording) {
    :accepts(yes) => "{name} can live with it.\n" + words_of_yes(journal, yes)
    :objects(remaining) => open_objections(journal, remaining)
    :undecided => "{name} hasn't decided.\n"
  }
}

fn words_of_yes(journal: Journal, yes: EntryId) -> Text {
  if journal.entries[yes].words() is none { "" } else { speech(journal, yes) }
}

fn open_objections(journal: Journal, ids: [EntryId]) -> Text {
  claim every id in ids { result.contains(speech(journal, id)) }
  claim if ids.first() is some(first) { result.starts_with(speech(journal, first)) }

  var shown = ""
  for done, id in ids {
    invariant every earlier in ids[..done] { shown.contains(speech(journal, earlier)) }
    invariant if done == 0 { shown == "" } else { shown.starts_with(speech(journal, ids[0])) }

    shown += open_objection(journal, id)
  }

  shown
}

fn open_objection(journal: Journal, id: EntryId) -> Text {
  note = if objections.is_unanswered(journal, id) { "  Nobody has answered this.\n" } else { "" }
  speech(journal, id) + note
}

fn section(title: Str, items: [Text]) -> Text {
  "{title}\n\n{if items.is_empty() { "Nothing.\n" } else { items.join("\n") }}"
}

pub fn indented(lines: Str) -> Text { lines.lines().map(line => "  {line}\n").join("") }
