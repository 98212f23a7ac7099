// A notice's words: plain, with their changes marked, or in a pane for their language.
import messages
import extra/diff_view
import extra/prose_diff { Paragraph, Span }
import ../../share/wording { Language, Wording }
import ./marks { LanguageMark }
import ./names

table Say  | text: Literal? {
  put_back | `This was edited, and then put back as it was.`
}

Say is translated

pub view WordingText(language: Language, wording: Wording) {
  <div class="wording" lang={language.tag()}>
    <h3>{wording.title}</h3>
    <Body text={wording.body}/>
  </div>
}

pub view Body(text: Str) {
  for i, line in lines_of(text) key i { <p>{line}</p> }
}

// With nothing `before`, it's all new, and is easier to read unmarked.
pub view WordingChanges(language: Language, before: Wording?, after: Wording) {
  if before is some(earlier) and earlier != after {
    <div class="wording" lang={language.tag()}>
      <diff_view.Prose before={paragraphs(earlier)} after={paragraphs(after)} whole_text={true}/>
    </div>
  } else {
    <WordingText language={language} wording={after}/>
    if before is not none { <p class="aside">{say(:put_back)}</p> }
  }
}

fn paragraphs(wording: Wording) -> List<Paragraph> {
  var all: List<Paragraph> = [
    Paragraph { kind: :heading(3), spans: [Span { text: wording.title }] },
  ]
  for line in lines_of(wording.body) { all.push(Paragraph { spans: [Span { text: line }] }) }
  all
}

fn lines_of(text: Str) -> List<Str> { text.lines().filter(line => not line.is_blank()) }

// `caption` says what's shown in it, and `buttons` go at the end of its header.
pub view Pane(
  language: Language,
  caption: Str = "",
  buttons: view() = view() {},
  children: view(),
) {
  <section class="pane {language.name}" aria-label={names.language(language)}>
    <header>
      <LanguageMark language={language}/>
      <h2>{names.language(language)}</h2>
      <small>{caption}</small>
      buttons()
    </header>
    children()
  </section>
}
