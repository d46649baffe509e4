import icons { Icon }
import ../state/tools { Tool }

pub view ToolBar() {
  <div class="segmented tool-bar" role="group" aria-label="Tools">
    for tool in Tool.all {
      <button
        aria-pressed={tool == tools.tool}
        on.click={if tool != tools.tool { tools.take_up(tool) }}
      >
        match tool {
          :arrange => <Icon name={icons.move}/>
          :outline => <Icon name={icons.pencil}/>
          :reshape => <Icon name={icons.spline}/>
          :round_hole => <Icon name={icons.circle}/>
          :sawn_hole => <Icon name={icons.pentagon}/>
          :photo => <Icon name={icons.camera}/>
        }
        {tool.title}
      </button>
    }
  </div>
}

pub table hint_for(tool: Tool) -> Str {
  :arrange    => "Drag a pattern to slide it, or its round handle to turn it. The arrow keys nudge it, and [ and ] turn it."
  :outline    => "Click each corner of a new offcut, or drag to trace a curve. Then press Finish, or come back to the first corner. Shift snaps to whole millimeters."
  :reshape    => "Drag a corner or a hole, or click one to type its position. Pull the dot in the middle of an edge to add a corner."
  :round_hole => "Click where an old hole is, or drag out from its center. One on the edge takes a bite."
  :sawn_hole  => "Click or trace round an old hole. Then press Finish, or come back to the first corner. It may overlap the edge."
  :photo      => "Photograph the offcut beside a ruler, from straight above. Click two of the ruler's marks, type their real distance, and trace."
}
