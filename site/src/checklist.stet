// The list that a member or a contact goes through, saying where each work is. Nothing is chosen in
// advance, so that each answer is one that somebody meant.
import icons { Icon }
import json { Json }
import messages { translate }
import router
import ../../src/answers { Answer }
import ../../src/painting { Details, Note }
import ../../src/stay { Spot }
import ./picture { Picture }
import ./words

table Say                          | text: Literal? {
  progress(count: Int, total: Int) | `{count} of {total} answered`
}

Say is translated

// With no spot, there's no answer yet, or it has been taken back.
pub data Mark { spot: Spot? = none, note: Note = "" }

Mark is Json

// By painting id.
pub type Marks = Map<Text, Mark>

// A work may have left the list since it was marked.
pub fn answers_for(ids: [Text], marks: Marks) -> List<Answer> {
  ids.filter_map(id => {
    mark = try marks.get(id)
    some(Answer { painting_id: id, spot: try mark.spot, note: mark.note })
  })
}

pub view ChecklistRow(
  id: Text,
  painter: Str,
  details: Details,
  photo_version: Int?,
  edit marks: Marks,
  label: view(Spot),
  children: view(),
) {
  live mark = @marks.get(id) else Mark {}

  // Pressing the chosen spot again takes the answer back.
  fn choose(spot: Spot) {
    @marks[id] = Mark { ..@mark, spot: if @mark.spot == spot { none } else { spot } }
  }

  fn write_note(text: Text) {
    if Note.of(text) is some(note) { @marks[id] = Mark { ..@mark, note } }
  }

  <li class="card checklist-row" class.answered={@mark.spot is not none}>
    <Picture id={id} photo_version={photo_version}/>
    <div class="about">
      <h3>{details.title}</h3>
      <p class="muted">{words.description(painter, details)}</p>
      children()
    </div>
    <div class="answer">
      <div class="spots">
        for i, spot in [Spot.on_wall, :in_storage, :gone] key i {
          <button
            type="button"
            class.gone={spot is :gone}
            aria-pressed={@mark.spot == spot}
            on.click={choose(spot)}
          >
            <SpotIcon spot={spot}/>
            label(spot)
          </button>
        }
      </div>
      if @mark.spot is not none {
        <input
          aria-label={translate("Note")}
          placeholder={translate("Add a note, if you like")}
          maxlength="500"
          value={Text(@mark.note)}
          on.input={write_note(value)}
        />
      }
    </div>
  </li>
}

view SpotIcon(spot: Spot) {
  match spot {
    :on_wall => <Icon name={icons.image}/>
    :in_storage => <Icon name={icons.archive}/>
    :gone | :sold(_) => <Icon name={icons.search_x}/>
  }
}

pub view ChecklistFooter(answered: Int, total: Int, submit: Str) {
  task protect_answers {
    run while answered > 0

    await router.ask_before_leaving(translate("Your answers haven't been saved. Leave anyway?"))
  }

  <footer class="checklist-footer">
    <span role="status">{say(:progress(answered, total))}</span>
    <button class="primary">{submit}</button>
  </footer>
}
