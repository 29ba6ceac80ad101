// Choosing a part by typing some of its number or its name.
import text_search
import widgets/combobox { Option }
import ../../src/parts { ListedPart }

pub fn option(part: ListedPart) -> Option { Option { value: part.id, label: part.title } }

pub fn matches(parts: [ListedPart], typed: Str) -> List<Option> {
  words = typed.words().list()
  parts.map(option).filter(it => words.all(word => text_search.contains(it.label, word)))
}
