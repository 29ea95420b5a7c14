// The warning that the traverse can't be saved or read, which the register and the log both give.
import ../notebook

pub view StorageTrouble() {
  if notebook.is_unsaved {
    <p class="alert danger" role="alert">
      "The traverse couldn't be saved in this browser. Your latest changes will be lost if you close or reload the page."
    </p>
  } else if notebook.is_unreadable {
    <p class="alert danger" role="alert">
      "The traverse that was saved in this browser can't be read, so this is a new one."
    </p>
  }
}
