// The tools that she has with her.
import ../notebook
import ../rules/field_tests { Tool }

pub view Kit() {
  <fieldset id="kit">
    <legend>"Your kit " <small>"Untick what you lack, and its test is skipped."</small></legend>
    for tool in Tool.all {
      <label>
        <input
          type="checkbox"
          checked={notebook.kit.has(tool)}
          on.change={notebook.set_packed(tool, checked)}
        />
        {tool.label}
      </label>
    }
  </fieldset>
}
