// The title and the size of the panel itself.
import ../rules/placing { grid }
import ../state/document

pub view PanelEditor() {
  design = document.design

  <section>
    <h2>"Panel"</h2>
    <label class="beside">
      "Title"
      <input
        value={design.title}
        on.input={document.change(own => own.title = value, part: "title")}
      />
    </label>
    <Dimension label="Width" size={design.width} on.resize={resize(value, design.height)}/>
    <Dimension label="Height" size={design.height} on.resize={resize(design.width, value)}/>
  </section>
}

fn resize(width: Int, height: Int) {
  document.change(design => placing.resize_panel(edit design, width, height), part: "panel size")
}

view Dimension(label: Str, size: Int, on.resize: Int) {
  <label class="beside">
    {label}
    <input type="number" step={grid} value={size} on.change={on.resize(value)}/>
  </label>
}
