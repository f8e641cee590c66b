import ../../src/wishes

// The box with which a member says that they'd like to learn a kind of work. A tick shows at once,
// and goes back if it can't be saved.
pub view WishBox(kind_id: Text, name: Str, is_wished: Bool) {
  <label class="wish">
    <input
      type="checkbox"
      aria-label="I'd like to learn {name}"
      checked={Server.wishes.set.pending_for(kind_id)?.is_wished else is_wished}
      on.change={Server.wishes.set(kind_id, checked)}
    />
    "I'd like to learn this"
  </label>
}
