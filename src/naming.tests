// The names of members and of kinds of work. The rules on what's saved are tested in state.tests.
import calls { Edit }
import test_tabs { css }
import server/scenarios { TestClient, anonymous, checkpoint }
import ../share/hours { figure }
import ../share/work { KindDetails }
import ./account { joined, mailed_code, rename_to, signed_in }
import ./kinds { add_kind }
import ./main { play, play_from }
import ./people
import ./reports { report }
import ./reset
import ./coverage
import ./state { Kind, State }

// ## Names that are taken, or can't be read

test "a member changes their name, but not to someone else's" with scenarios, test_tabs {
  play(() => {
    tab = joined("ann").open_tab("/account")
    tab.type("Name on the chart", " admin")
    tab.click("Change name")
    expect tab.has_text(css("main"), "Someone here already has that name.")
    tab.type("Name on the chart", "Annie")
    tab.click("Change name")
    expect tab.texts(css(".me .wide-only")) == ["Annie"]

    inviting = Server.people.invite("annie", "other@example.com", :member)
    expect signed_in("admin").send(inviting) fails e and e.message.contains("already has that name")
  })
}

test "two kinds can't have the same name, however it's typed" with scenarios {
  play(() => {
    admin = signed_in("admin")
    _ = add_kind(admin, "Cooking")
    expect add_kind(admin, " COOKING ") fails e
      and e.message == "There's already a kind of work called Cooking."
  })
}

test "an extra space doesn't make another kind of work" with scenarios {
  play(() => {
    admin = signed_in("admin")
    _ = add_kind(admin, "Child care")
    expect add_kind(admin, "Child  care") fails e
      and e.message == "There's already a kind of work called Child care."
  })
}

test "a kind can't be given another's name" with scenarios {
  play(() => {
    admin = signed_in("admin")
    (id, _) = (add_kind(admin, "Tofu"), add_kind(admin, "Cooking"))
    to_cooking = Edit.of(KindDetails { name: "Tofu" }, KindDetails { name: "cooking" })
    expect admin.send(Server.kinds.update(id, to_cooking)) fails e and e.message.contains("already")
  })
}

test "a member can't take a name that's drawn just as another's is" with scenarios {
  play(() => {
    (ann, bo) = (joined("ann"), joined("bo"))
    rename_to(ann, "Ann Lee")
    for name in ["Ann  Lee", "Ann\u{a0}Lee", "Ann Lee\u{200b}"] {
      expect rename_to(bo, name) fails e and e.message.contains("already has that name")
    }
  })
}

// The last of these would have "did 75%" drawn as "%57 did".
test "a name can't be invisible, or reverse the words after it" with scenarios {
  play(() => {
    (admin, ann) = (signed_in("admin"), joined("ann"))
    for name in ["\u{200e}", "\u{3164}", "Bo\u{202e}"] {
      inviting = Server.people.invite(name, "bo@example.com", :member)
      expect admin.send(inviting) fails e and e.message.contains("can't be seen")
      expect rename_to(ann, name) fails e and e.message.contains("can't be seen")
      expect add_kind(admin, name) fails e and e.message.contains("can't be seen")
    }
  })
}

test "real names are legible, and keep their differences" {
  real: List<Text> = [
    "Ann Lee",
    "Annlee",
    "Rene",
    "René ",
    "李明",
    "李朋",
    "שרה",
    "علی\u{200c}رضا",
    "⠃⠕",
    "Garden ☀\u{fe0f}",
  ]
  expect real.all(name => is_legible(name))
  expect real.all(name => real.count(other => clashes(other, name)) == 1)
}

test "a name with nothing to see, or with a control character, isn't legible" {
  expect not is_legible(each("\u{ad}", " \u{200f} ", "a\u{0}b", "Bo\u{202b}", "\u{2067}Bo"))
}

const spaces: [Str] = [" ", "  ", "\t", "\n", "\u{a0}", "\u{2009}", " \u{200b} "]
const unseen: [Str] = ["", "\u{ad}", "\u{34f}", "\u{200b}", "\u{200e}", "\u{2060}", "\u{fe0f}"]

// Another way to type one character, which leaves a name reading the same.
type Pick = Int where 0 <= it <= 6
data Retyping { is_capital: Bool, space: Pick, then_unseen: Pick }

fn retyped(name: Str, ways: [Retyping]) -> Text {
  var typed = ""
  for i, way in ways {
    character = if name[i] == ' ' { spaces[way.space] } else { name[i..i + 1] }
    typed += if way.is_capital { character.upper_ascii() } else { character.lower_ascii() }
    typed += unseen[way.then_unseen]
  }

  typed
}

test "no route gives out a name that reads as another does" (ways: [Retyping; 7]) with scenarios {
  set_time_limit(2m)
  play(() => {
    admin = signed_in("admin")
    rename_to(joined("ann"), "Ann Lee")
    anns = retyped("Ann Lee", ways)
    expect rename_to(admin, anns) fails e and e.message.contains("already has that name")
    expect admin.send(Server.people.invite(anns, "bo@example.com", :member)) fails e
      and e.message.contains("already has that name")

    (_, tofu) = (add_kind(admin, "Egg run"), add_kind(admin, "Tofu"))
    eggs = KindDetails { name: retyped("Egg run", ways) }
    renaming = Server.kinds.update(tofu, Edit.of(KindDetails { name: "Tofu" }, eggs))
    expect admin.send(Server.kinds.add(eggs)) fails e and e.message.contains("called Egg run")
    expect admin.send(renaming) fails e and e.message.contains("called Egg run")
  })
}

// ## Blanks

// Writes each _ as U+2800, the blank braille pattern.
fn blanked(name: Str) -> Text { name.replace("_", "\u{2800}") }

test "a blank braille pattern counts as a space, and one with dots doesn't" with scenarios {
  play(() => {
    (admin, _, bo) = (signed_in("admin"), joined("Ann"), joined("Bo"))
    rename_to(joined("lee"), "Ann Lee")
    (taken, unseen_name) = ("already has that name", "can't be seen")
    for (name, why) in [
      ("Ann_", taken),
      ("_Ann", taken),
      ("Ann_Lee", taken),
      ("_", unseen_name),
      ("_ _", unseen_name),
    ] {
      inviting = Server.people.invite(blanked(name), "cy@example.com", :member)
      expect rename_to(bo, blanked(name)) fails e and e.message.contains(why)
      expect admin.send(inviting) fails e and e.message.contains(why)
    }

    (_, tofu) = (add_kind(admin, "Cooking"), add_kind(admin, "Tofu"))
    for (name, why) in [("Cooking_", "called Cooking"), ("_", unseen_name)] {
      change = Edit.of(KindDetails { name: "Tofu" }, KindDetails { name: blanked(name) })
      expect add_kind(admin, blanked(name)) fails e and e.message.contains(why)
      expect admin.send(Server.kinds.update(tofu, change)) fails e and e.message.contains(why)
    }

    rename_to(bo, "⠃⠕")
    expect bo.send(Server.account.my_name()) == "⠃⠕"
  })
}

// A server that didn't know U+2800 saved this. Ann has 1, 2 and 3 hours of Cooking, Cooking_ and _,
// and Ann_, whose address is other@example.com, has 4, 5 and 6.
const old_log_0: [u8] = embed "../test/old_names/state.0"
const old_log_1: [u8] = embed "../test/old_names/state.1"

// A scene can't check a password that a real server saved.
fn with_new_password(login: Str) -> TestClient {
  since = checkpoint()
  anonymous().send(Server.reset.send_link("{login}@example.com"))
  anonymous().send(Server.reset.set_password(mailed_code(login, since), "a-password"))
  signed_in(login)
}

// Gives a line for each bar, as in "Cooking: Ann 1, Ann_ 4".
fn bars_seen_by(member: TestClient) -> List<Text> {
  chart = member.send(Server.coverage.chart())
  chart.work.map(work => {
    pieces = work.bar.hours.map((id, hours) => "{chart.members[id].name} {figure(hours)}")
    "{work.details.name}: {pieces.sorted().join(", ")}".replace("\u{2800}", "_")
  })
}

test "names that were saved with blanks stay, and can be put right" with scenarios, test_tabs {
  play_from([("data/state.0", old_log_0), ("data/state.1", old_log_1)], () => {
    (ann, other) = (with_new_password("ann"), with_new_password("other"))
    expect bars_seen_by(ann)
      == ["Cooking: Ann 1, Ann_ 4", "Cooking_: Ann 2, Ann_ 5", "_: Ann 3, Ann_ 6"]

    cooking = copy ann.send(Server.coverage.chart()).work[0].id
    for member in [ann, other] { _ = report(member, cooking, 10) }
    rename_to(other, "Bo")
    tab = signed_in("admin").open_tab("/work")
    tab.click(blanked("Edit Cooking_"))
    tab.click("Retire")
    tab.click(blanked("Edit _"))
    tab.type("Name", "Garden")
    tab.click("Save")
    expect tab.texts(css(".retired h3")) == [blanked("Cooking_")]
    expect bars_seen_by(ann) == ["Cooking: Ann 11, Bo 14", "Garden: Ann 3, Bo 6"]
  })
}

// These came from drawing each character in Chromium and keeping those that left no ink, and from
// Unicode's names for blanks and fillers. The first always leave a gap, and the rest may not.
const gaps = " \t\n\u{a0}\u{3000}\u{2800}\u{1d159}\u{13441}\u{13442}"
  + "\u{fb37}\u{fb3d}\u{fb3f}\u{fb42}\u{fb45}"

const gaps_or_nothing =
  "\u{115f}\u{1160}\u{3164}\u{ffa0}\u{180e}\u{16fe4}" + "\u{fff9}\u{fffa}\u{fffb}\u{fffc}"

fn picked(characters: Str, picks: [u8]) -> Text {
  choices = characters.chars.list()
  picks.map(pick => "{choices[pick % choices.size]}").join("")
}

// Whether one name is refused, both to a member and to a kind, while another has the other.
fn clashes(saved: Str, typed: Str) -> Bool {
  var db = State {}
  db.names.insert("old", saved)
  db.kinds.insert("old", Kind { details: KindDetails { name: saved } })
  is_taken = db.is_name_taken("new", typed)
  expect is_taken == (db.other_kind_called("new", typed) is not none)
  is_taken
}

test "blanks never free a name that's taken" (around: [u8; 2], between: [u8; 2], inside: u8) {
  blanks = gaps + gaps_or_nothing
  (edge, gap) = (picked(blanks, around), picked(blanks, between[..each(1, 2)]))
  in_a_word = each("", picked(gaps_or_nothing, [inside]))
  disguised = "{edge}Rene{in_a_word}\u{301}{in_a_word}e{gap}Lee{edge}"
  expect clashes("Renée Lee", disguised) and clashes(disguised, "Renée Lee")
  expect is_legible(disguised) and not clashes("Renée Lea", disguised)
}

test "blanks never make a name out of nothing" (picks: List<u8>) {
  expect not is_legible(picked(gaps + gaps_or_nothing + unseen.join(""), picks))
}

test "a gap parts two words, just as a space does" (pick: u8) {
  parted = "Ann{picked(gaps, [pick])}Lee"
  expect clashes("Ann Lee", parted) and not clashes("Annlee", parted)
}
