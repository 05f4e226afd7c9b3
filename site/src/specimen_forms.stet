// The forms with which a curator names a specimen.
import editing { Draft }
import router
import widgets/dialog
import ../../share/inputs { Name }
import ../../src/specimens { Named }
import ./forms { Buttons, Field }

pub view CreateDialog(on.close) {
  <dialog.Dialog aria-label="A new specimen" on.close={on.close()}>
    <h2>"A new specimen"</h2>
    <form
      on.submit={
        id = await Server.specimens.create(form)
        router.push("/specimens/{id}")
      }
    >
      <Field
        label="Name"
        name="name"
        placeholder="Dorudon A"
        autocomplete="off"
        required
        autofocus
      />
      <Buttons accept="Create" on.cancel={on.close()}/>
    </form>
  </dialog.Dialog>
}

pub view RenameDialog(animal: Named, on.close) {
  var draft = Draft<Name>.of(animal.name)

  <dialog.Dialog aria-label="Rename {animal.name}" on.close={on.close()}>
    <h2>"Rename {animal.name}"</h2>
    <form
      edits={edit @draft}
      key={animal.id}
      on.submit={
        await Server.specimens.rename(animal.id, form)
        await on.close()
      }
    >
      <Field label="Name" value={edit @draft} autocomplete="off" required autofocus/>
      <Buttons accept="Save" on.cancel={on.close()}/>
    </form>
  </dialog.Dialog>
}
