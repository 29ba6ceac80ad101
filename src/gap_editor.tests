// Draws what an engineer does in a gap's form, and checks what's shown and saved against what they
// meant.
import test_tabs { BrowserTab, css }
import server/scenarios
import ../share/sizes { Limits }
import ./factory { Factory, gap }
import ./main { play }

with scenarios

table Words  | text: Str | finds: Str? {
  arm        | "arm"     | "Arm"
  blade      | "b-1"     | "Blade"
  misspelled | "bladx"   | none
}

type Step = write(Words) | pick(Words) | erase | enter | save | go_and_return | reload
type Steps = List<Step> where it.size <= 8

// The parts that the engineer has put in the chain, and what they've typed under it since.
data Meant { parts: List<Text>, typed: Words? = none }

// The limits suit any chain that can be drawn, so only the form can stop a save.
fn open_editor(plant: Factory, is_new: Bool) -> BrowserTab {
  if not is_new {
    loose = gap("Loose", Limits { least: -9_000 }, [(:adds, plant.glass_id)])
    return plant.eva.open_tab("/gaps/{plant.add_gap(loose)}/edit")
  }

  tab = plant.eva.open_tab("/gaps/new")
  tab.type("Name", "Loose")
  tab.type("At least", "-9000")
  tab.type("Add a part", "glass")
  tab.press("enter")
  tab
}

fn Meant.write(edit self, tab: BrowserTab, words: Words?) {
  tab.type("Add a part", words?.text else "")
  @typed = words
}

fn Meant.enter(edit self, tab: BrowserTab) {
  tab.press_in("Add a part", "enter")
  if @typed?.finds is some(name) {
    @parts.push(name)
    @typed = none
  }
}

fn is_editing(tab: BrowserTab) -> Bool { tab.count(css(".chain-fields")) == 1 }

test "a gap is saved just when Save is pressed with nothing half entered, and with its whole chain" (
  is_new: Bool,
  steps: Steps,
) with test_tabs {
  set_time_limit(5m)
  play(() => {
    tab = open_editor(Factory(), is_new)
    var meant = Meant { parts: ["Glass"] }
    for step in steps + [:erase, :save] {
      match step {
        :write(words) => meant.write(tab, words)
        :erase => meant.write(tab, none)
        :pick(words) => {
          meant.write(tab, words)
          meant.enter(tab)
        }
        :enter => if meant.typed?.finds is none { meant.enter(tab) }
        :go_and_return => {
          tab.press_in("Parts", "enter")
          tab.back()
          meant.write(tab, none)
        }
        :reload => {
          tab.reload()
          meant.write(tab, none)
        }
        :save => {
          if not tab.is_disabled("Save gap") { tab.press_in("Save gap", "enter") }
          if meant.typed is none { break }
        }
      }

      expect is_editing(tab) and tab.value("Name") == "Loose"
      expect tab.count(css(".chain-link")) == meant.parts.size
    }

    expect not is_editing(tab) and tab.texts(css("tbody a")) == meant.parts
  })
}
