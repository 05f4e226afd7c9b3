// A piece's history, with the form for adding a note to it.
import widgets/relative_time { RelativeTime }
import ../../src/history

pub view History(id: Int, events: [history.Item], may_annotate: Bool) {
  <section>
    <h2>"History"</h2>
    if may_annotate { <NoteForm id={id}/> }
    <Timeline events={events}/>
  </section>
}

pub view Timeline(events: [history.Item]) {
  <ol class="history">
    for item in events {
      <li>
        <p><strong>{item.who}</strong> " {item.deed}"</p>
        if not item.words.is_blank() { <blockquote>{item.words}</blockquote> }
        <RelativeTime at={item.at} is_past={true} class="muted"/>
      </li>
    }
  </ol>
}

view NoteForm(id: Int) {
  <form
    class="note-form"
    key={id}
    on.submit={
      await Server.history.add_note(id, form)
      form.reset()
    }
  >
    <div>
      <textarea
        name="note"
        aria-label="Note"
        rows="1"
        placeholder="Leave a note"
        required
      ></textarea>
    </div>
    <button>"Add note"</button>
  </form>
}
