import ../workspace

pub view Warnings() {
  if workspace.is_save_unreadable {
    <p class="alert warning">
      "The records saved in this browser couldn't be read, so this is the sample."
    </p>
  }
}
