// The glossary, and the part of it that's shown beside a job.
import icons { Icon }
import messages
import extra/data_table
import widgets/dialog
import ../../src/account
import ../../src/glossary { ListedTerm }
import ./layout { Field, StaffLayout }
import ./names

table Say                 | text: Literal? {
  title                   | `Glossary`
  intro                   | `The council's agreed terms. A job shows the ones that are in its notice.`
  welsh_term              | `Welsh term`
  english_term            | `English term`
  add                     | `Add term`
  remove                  | `Remove`
  remove_term(term: Text) | `Remove {term}`
  no_terms                | `There are no terms yet.`
  in_this_notice          | `From the glossary`
}

Say is translated

view GlossaryScreen() at "/glossary" in StaffLayout {
  live terms = await Server.glossary.list()
  live me = await Server.account.me()
  live may_change = @me.duties.has(:translate)
  live table =
    data_table.table(@terms, term => term.id, columns(@may_change), default_sort: "welsh")

  <title>{say(:title)}</title>
  <header><hgroup><h1>{say(:title)}</h1><p>{say(:intro)}</p></hgroup></header>
  if @may_change { <NewTermForm/> }
  <data_table.Search table={@table}/>
  <data_table.Table table={@table} label={say(:title)} empty={say(:no_terms)}>
    view cell(term, field) {
      match field {
        "welsh" => <span lang="cy">{term.welsh}</span>
        "english" => <span lang="en">{term.english}</span>
        else => <RemoveButton term={term}/>
      }
    }
  </data_table.Table>
  <data_table.Footer table={@table}/>
}

fn columns(may_change: Bool) -> List<data_table.Column> {
  var all: List<data_table.Column> = [
    data_table.column("welsh", names.language(:welsh), cell_class: "wrap"),
    data_table.column("english", names.language(:english), cell_class: "wrap"),
  ]

  if may_change { all.push(data_table.actions_column(say(:remove))) }
  all
}

view NewTermForm() {
  <form
    class="card inline-form"
    on.submit={
      await Server.glossary.add(form)
      form.reset()
    }
  >
    <Field label={say(:welsh_term)} name="welsh" lang="cy" autocomplete="off" required/>
    <Field label={say(:english_term)} name="english" lang="en" autocomplete="off" required/>
    <button class="primary">{say(:add)}</button>
  </form>
}

view RemoveButton(term: ListedTerm) {
  live label = say(:remove_term(term.welsh))

  <button
    class="ghost icon small"
    aria-label={@label}
    on.click={
      if await dialog.confirm("{@label}?", accept: say(:remove), is_destructive: true) {
        await Server.glossary.remove(term.id)
      }
    }
  >
    <Icon name={icons.trash_2}/>
  </button>
}

pub view JobTerms(notice_id: Text) {
  live found = Server.glossary.for_job(notice_id)

  if @found is some(terms) and not terms.is_empty() {
    <div class="terms">
      <span class="muted"><Icon name={icons.book_open}/>{say(:in_this_notice)}</span>
      <ul>
        for term in terms {
          <li><strong lang="cy">{term.welsh}</strong>" = "<span lang="en">{term.english}</span></li>
        }
      </ul>
    </div>
  }
}
