// How a player's notebook is shown on the hotel.
import icons { Icon }
import ../../share/names { Name }
import ../../share/notebook { Mark, Notebook }

// The notebook that the reader has chosen, and its player's name.
pub data OpenNotebook { name: Name, notebook: Notebook }

// What a screen reader adds to a room's name.
pub fn OpenNotebook.describe(self, room: Int) -> Text? {
  match try @notebook.mark(room) {
    :used => "used by {@name}"
    :ruled_out => "ruled out for {@name}"
    :possible => "possible for {@name}"
  }
}

// A possible room has a ring round its window in place of a stamp.
pub view Stamp(mark: Mark, ...span) {
  <span class="stamp {mark.name}" aria-hidden="true" ...>
    match mark {
      :used => <Icon name={icons.check}/>
      :ruled_out => <Icon name={icons.x}/>
      :possible => {}
    }
  </span>
}

// This hangs over the awning, so that opening a notebook moves nothing.
pub view NotebookSign(open: OpenNotebook?) {
  <div class="sign" role="status">
    if open is some(OpenNotebook { name, notebook }) {
      <p class="seat-{notebook.seat}">
        <span class="count">
          <Stamp mark={:possible}/>
          <strong>"{notebook.possible.size.with_noun("room", "rooms")} possible for {name}"</strong>
        </span>
        <span class="legend" aria-hidden="true">
          <Stamp mark={:ruled_out}/>
          "Ruled out"
          <Stamp mark={:used}/>
          "Used"
        </span>
      </p>
    }
  </div>
}
