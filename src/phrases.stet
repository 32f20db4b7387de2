// The templates that a programmer has registered, and the binding of one sentence to them.
import ./attachments { Attachment }
import ./choice
import ./contents { Flaw }
import ./specificity { is_best, is_unbeaten }
import ./steps { Step }
import ./templates { Template, TemplateError }
import ./words

pub type Phrases<Tag: Owned> { known: List<Template>, tags: List<Tag> }
  where known.size == tags.size

// `mismatched` holds the template that the words chose, and what's wrong with the table.
pub type Binding<Tag: Owned> =
  | bound(Step<Tag>)
  | undefined
  | ambiguous(List<Text>)
  | mismatched(Text, Frozen<List<Flaw>>)

pub fn Phrases.new() -> Phrases<Tag> { Phrases { known: [], tags: [] } }

// Several templates may share a tag. Two that clash are reported with the sentences that fit both.
pub fn Phrases.add(edit self, template: Str, take tag: Tag) fails TemplateError {
  claim if fails { identical(self, old self) }
  claim if succeeds { @known == old @known + [templates.parse(template)] }
  claim if succeeds { identical(@tags, old @tags + [tag]) }
  claim if templates.parse(template) returns _ { succeeds }

  @known.push(templates.parse(template))
  @tags.push(tag)
}

// Returns the templates as they were written, in the order that they were added.
pub fn Phrases.templates(self) -> List<Text> {
  claim result.size == @known.size and every at, text in result { text == @known[at].text }

  @known.map(template => template.text)
}

pub fn Phrases.bind<Tag: Owned + Copy>(
  self,
  sentence: Str,
  below: Frozen<Attachment>? = none,
) -> Binding<Tag> {
  spec said = words.split(sentence)
  spec form = attachments.form_of(below)

  claim (result is :undefined) == every template in @known { not template.fits(said, form) }
  claim (result is :bound(_) | :mismatched(_, _))
    == any at in 0..@known.size { is_best(@known, said, form, at) }
  claim if result is :bound(step) {
    any at in 0..@known.size {
      is_best(@known, said, form, at)
        and identical(step.tag, @tags[at])
        and step.template == @known[at].text
        and templates.are_read_from(@known[at], said, step.arguments)
        and contents.is_read_from(@known[at].ending, below, step.content)
    }
  }

  // Only a table with a flaw keeps a sentence from being bound to the best template.
  claim if result is :mismatched(template, flaws) {
    any at in 0..@known.size {
      is_best(@known, said, form, at)
        and template == @known[at].text
        and contents.are_the_flaws(@known[at].ending, below, flaws.value)
    }
  }

  claim if result is :ambiguous(rivals) {
    rivals.size >= 2 and every text: Text {
      rivals.has(text) == any at in 0..@known.size {
        is_unbeaten(@known, said, form, at) and @known[at].text == text
      }
    }
  }

  sentence_words = words.split(sentence)
  match choice.choose(@known, sentence_words, attachments.form_of(below)) {
    :undefined => :undefined
    :ambiguous(rivals) => :ambiguous(rivals.map(at => @known[at].text))
    :chosen(at) => {
      arguments = @known[at].read(sentence_words) else panic("the chosen template fits")
      content = contents.read(@known[at].ending, below) catch unsuited {
        return :mismatched(@known[at].text, Frozen.of(unsuited.flaws))
      }

      :bound(Step { tag: @tags[at], template: @known[at].text, arguments, content })
    }
  }
}
