// The field records of the blocks that a piece came from.
import icons { Icon }
import locale
import ../../src/field_records { Source }
import ./block_forms { CorrectDialog, FindSpotDialog }

pub view Sources(sources: [Source]) {
  <section>
    <h2>"From the field"</h2>
    for source in sources {
      <SourceCard source={source} starts_open={sources.size == 1}/>
    }
  </section>
}

type Form = record | find_spot

view SourceCard(source: Source, starts_open: Bool) {
  live record = source.record
  var open: Form? = none

  <details class="source" open={starts_open}>
    <summary><span><span class="tag">{@record.number}</span> " {@record.locality}"</span></summary>
    <dl>
      <Fact name="Contents" text={@record.contents}/>
      <Fact name="Taxon" text={@record.taxon}/>
      <Fact name="Formation" text={@record.formation}/>
      <Fact name="Collected" text={@record.collected_on.map(day => locale.date(day)) else ""}/>
      <Fact name="Brought by" text={source.brought_by}/>
      <Fact name="Notes" text={@record.notes}/>
      <Fact name="Find spot" text={source.find_spot else ""}/>
    </dl>
    if source.may_correct {
      <div class="row">
        <button
          class="small"
          aria-label="Correct the record of {@record.number}"
          on.click={@open = :record}
        >
          <Icon name={icons.pencil}/>
          "Correct"
        </button>
        <button
          class="small"
          aria-label="Set the find spot of {@record.number}"
          on.click={@open = :find_spot}
        >
          <Icon name={icons.lock}/>
          "Set find spot"
        </button>
      </div>
    }
  </details>
  match @open {
    some(:record) => <CorrectDialog source={source} on.close={@open = none}/>
    some(:find_spot) => <FindSpotDialog source={source} on.close={@open = none}/>
    none => {}
  }
}

view Fact(name: Str, text: Str) {
  if not text.is_blank() {
    <dt>{name}</dt>
    <dd>{text}</dd>
  }
}
