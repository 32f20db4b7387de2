// What a step gets of the block below its sentence.
import ./attachments { Attachment }
import ./endings { Ending }
import ./templates { Argument }

pub type Content = block(Argument)

// Reads what's below a sentence, for a template that fits it.
pub fn read(ending: Ending?, below: Frozen<Attachment>?) -> Frozen<Content>? {
  :block(block) = (try below) else panic("no template takes a table")
  name = (ending else panic("the template takes a block")).name
  Frozen.of(Content.block(Argument { name, value: :text(block.lines.join("\n")) }))
}
