// Everything about one specimen, or about the blocks that are in none.
import icons { Icon }
import ../../share/specimen { no_specimen }
import ../../src/costs
import ./layout { Shell }
import ./specimen_forms { RenameDialog }

view SpecimenScreen(id: Int) at "/specimens/{id}" in Shell {
  live statement = await Server.costs.of_specimen(id)
  live animal = @statement.animal
  var is_renaming = false

  <title>{@animal.name}</title>
  <header>
    <hgroup><h1>{@animal.name}</h1></hgroup>
    if @statement.may_change and id != no_specimen {
      <button on.click={@is_renaming = true}><Icon name={icons.pencil}/>"Rename"</button>
    }
  </header>
  if @is_renaming { <RenameDialog animal={@animal} on.close={@is_renaming = false}/> }
}
