// The templates that a programmer has registered, and the binding of one sentence to them.
import ./choice
import ./specificity { is_best }
import ./steps { Step }
import ./templates { Template, TemplateError }
import ./words

pub type Phrases<Tag: Owned> { known: List<Template>, tags: List<Tag> }
  where known.size == tags.size

pub type Binding<Tag: Owned> = bound(Step<Tag>) | undefined | ambiguous(List<Text>)

pub fn Phrases.new() -> Phrases<Tag> { Phrases { known: [], tags: [] } }

// Several templates may share a tag. Two that clash are reported with the sentences that fit both.
pub fn Phrases.add(edit self, template: Str, take tag: Tag) fails TemplateError {
  @known.push(templates.parse(template))
  @tags.push(tag)
}

// Returns the templates as they were written, in the order that they were added.
pub fn Phrases.templates(self) -> List<Text> { @known.map(template => template.text) }

pub fn Phrases.bind<Tag: Owned + Copy>(self, sentence: Str) -> Binding<Tag> {
  spec said = words.split(sentence)

  claim (result is :undefined) == every template in @known { not template.fits(said) }
  claim (result is :bound(_)) == any at in 0..@known.size { is_best(@known, said, at) }
  claim if result is :bound(step) {
    any at in 0..@known.size { is_best(@known, said, at) and identical(step.tag, @tags[at]) }
  }

  sentence_words = words.split(sentence)
  match choice.choose(@known, sentence_words) {
    :undefined => :undefined
    :ambiguous(rivals) => :ambiguous(rivals.map(at => @known[at].text))
    :chosen(at) => {
      arguments = @known[at].read(sentence_words) else panic("the chosen template fits")
      :bound(Step { tag: @tags[at], template: @known[at].text, arguments })
    }
  }
}
