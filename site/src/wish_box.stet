import widgets/dialog
import ../../src/wishes

// The box with which a member says that they'd like to learn a kind of work. A tick shows at once,
// and goes back if it can't be saved. `is_apprentice` is whether they're the learner in an open
// apprenticeship for it.
pub view WishBox(kind_id: Text, name: Str, is_wished: Bool, is_apprentice: Bool) {
  <label class="wish">
    <input
      type="checkbox"
      aria-label="I'd like to learn {name}"
      checked={Server.wishes.set.pending_for(kind_id)?.is_wished else is_wished}
      on.change={
        if checked or not is_apprentice {
          Server.wishes.set(kind_id, checked, keeps_apprenticeship: true)
        } else if await dialog.confirm(
          "Untick {name}?",
          detail: "Your apprenticeship in it will end, and can't be resumed.",
          accept: "Untick and end it",
          is_destructive: true,
        ) {
          Server.wishes.set(kind_id, false)
        }
      }
    />
    "I'd like to learn this"
  </label>
}
