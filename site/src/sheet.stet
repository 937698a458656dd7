// The two versions of a draft, as they look on the page.
import browser
import ./draft
import ./passages { Passage }

// A textarea can't mark its own text. So it lies over an invisible copy, which has the marks.
pub view DraftEditor(stretches: [Passage], selected: Size?, on.caret: Int) {
  // This is read on a paste too, since a scene's paste sends no beforeinput.
  var selection_before: (Int, Int)? = none

  <div class="editor">
    <div class="prose marks" aria-hidden="true">
      for i, passage in stretches key i {
        match passage.mark {
          :plain => "{passage.written}"
          :protected => <span class="protected">{passage.written}</span>
          :finding(index, is_waiting) => <mark
            id="mark-{index}"
            data-number="{index + 1}"
            class.selected={index == selected}
            class.waiting={is_waiting}
            class.kept={not is_waiting and passage.corrected == passage.written}
          >
            {passage.written}
          </mark>
        }
      }
      // Without this, an empty last line would have no height.
      "\n"
    </div>
    // Spelling checks are off, since some browsers send the text away for them.
    <textarea
      class="prose"
      aria-label="Draft"
      placeholder="Paste your draft here, or start typing."
      spellcheck="false"
      autocomplete="off"
      data-never-store=""
      value={draft.text}
      on.beforeinput={@selection_before = event.selection}
      on.paste={@selection_before = event.selection}
      on.input={match event.input_type {
        "historyUndo" => draft.retrace(value, :undo)
        "historyRedo" => draft.retrace(value, :redo)
        else => draft.rewrite(value, @selection_before, caret: event.selection?.1 else value.size)
      }}
      on.keyup={if event.selection is some((start, _)) { on.caret(start) }}
      on.pointerup={if clicked_offset(event) is some(offset) { on.caret(offset) }}
    ></textarea>
  </div>
}

// The browser counts in UTF-16 units, which this turns into bytes.
fn clicked_offset(click: PointerEvent) -> Int? {
  field = try browser.event_of(click.handle)?.target?.as<HTMLTextAreaElement>()
  String.slice(field.value, 0, field.selection_start).size
}

pub view CorrectedCopy(stretches: [Passage], selected: Size?) {
  <div class="prose corrected">
    if stretches.is_empty() {
      <span class="muted">"Paste a draft, and its corrected copy appears here."</span>
    }
    for i, passage in stretches key i {
      match passage.mark {
        :plain => "{passage.corrected}"
        :protected => <span class="protected">{passage.corrected}</span>
        :finding(index, is_waiting) => <span id="mark-{index}" class.selected={index == selected}>
          if is_waiting {
            <mark class="waiting" data-number="{index + 1}">{passage.written}</mark>
          } else if passage.corrected == passage.written {
            {passage.written}
          } else {
            <ins>{passage.corrected}</ins>
          }
        </span>
      }
    }
  </div>
}
