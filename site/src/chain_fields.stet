// The part of a gap's form where its chain is put together.
import editing { Draft }
import icons { Icon }
import extra/sortable { Sortable }
import widgets/combobox
import ../../src/drawings { Gap, Link }
import ../../src/parts { ListedPart }
import ./part_picker

// `typed` is what has been typed toward the next part.
pub view ChainFields(edit gap: Draft<Gap>, edit typed: Text, all_parts: List<ListedPart>) {
  live links = @gap.chain.filter_map(link => link.value())
  live names = Map.of(all_parts, part => (part.id, part_picker.option(part).label))

  fn name_of(link: Link) -> Text { @names.get(link.part_id) else "A deleted part" }

  fn add_link(part_id: Text) {
    @gap.chain.add().set(Link { id: Random.below(1 << 50), part_id, sign: :adds })
    @typed = ""
  }

  fn move_link(move: sortable.Move<Int>) {
    link = @gap.chain.remove(move.from.index)
    @gap.chain.insert(move.to.index, link)
  }

  <Sortable
    items={@links}
    id={link => link.id}
    name={link => name_of(link)}
    label="The chain"
    class="chain-fields"
    by_handle_only={true}
    on.move={move_link(value)}
  >
    view row(link) {
      i = @gap.chain.find_where(it => it.id.value() == link.id) else return
      <div class="chain-link">
        <select aria-label="Effect of {name_of(link)}" value={edit @gap.chain[i].sign}>
          <option value="adds">"+ Adds"</option>
          <option value="subtracts">"− Subtracts"</option>
        </select>
        <span>{name_of(link)}</span>
        <button
          type="button"
          class="ghost icon"
          aria-label="Remove {name_of(link)}"
          on.click={_ = @gap.chain.remove(i)}
        >
          <Icon name={icons.x}/>
        </button>
      </div>
    }
  </Sortable>

  // Enter only picks. If it found nothing, it would otherwise save the chain unfinished.
  <combobox.Combobox
    aria-label="Add a part"
    placeholder="Add a part, by its number or name"
    text={@typed}
    options={part_picker.matches(all_parts, @typed)}
    mode={if @typed.is_blank() { :suggest } else { :auto_highlight }}
    on.input={@typed = value}
    on.pick={add_link(value.value)}
    on.keydown.enter.prevent={}
  >
    view row(option) { {option.label} }
  </combobox.Combobox>
}
