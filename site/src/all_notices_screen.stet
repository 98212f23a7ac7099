// Every notice that there has ever been, to search, filter and sort.
import messages
import extra/data_table { FilterOption, Query }
import ../../share/topics { Topic }
import ../../src/board { Card }
import ../../src/stage { Stage }
import ./dates { When }
import ./layout { StaffLayout }
import ./names
import ./set_times { SetTimes }

table Say     | text: Literal? {
  title       | `All notices`
  intro       | `The search looks through the latest wording in both languages.`
  topic       | `Topic`
  stage       | `Stage`
  changed     | `Last activity`
  not_written | `Not written yet`
  no_notices  | `Nothing has been drafted yet.`
}

Say is translated

view AllNoticesScreen(
  edit search: Text = "",
  edit filter: Text = "",
  edit sort: Text = "",
  edit page: Int = 1,
  edit page_size: Int = 25,
) at "/all" in StaffLayout {
  live found = await Server.board.search(Query {
    search: @search,
    filter: @filter,
    sort: @sort,
    page: @page,
    page_size: @page_size,
  })

  live query = Query {
    search: @search,
    filter: @filter,
    sort: @sort,
    page: @page,
    page_size: @page_size,
  }

  live table = data_table.table(
    @found.rows,
    card => card.id,
    columns(),
    @query,
    default_sort: "-changed",
    server_total: @found.total,
    is_loading: @found.query != @query,
    on.query: (@search, @filter, @sort, @page, @page_size) = value.parts(),
  )

  <title>{say(:title)}</title>
  <header><hgroup><h1>{say(:title)}</h1><p>{say(:intro)}</p></hgroup></header>
  <data_table.DataTable table={@table} label={say(:title)} empty={say(:no_notices)}>
    view cell(card, field) { <Cell card={card} field={field}/> }
  </data_table.DataTable>
}

fn columns() -> List<data_table.Column> {
  topics = Topic.all.map(it => FilterOption { value: it.name, label: names.topic(it) })
  stages = Stage.all.map(it => FilterOption { value: it.name, label: names.stage(it) })
  [
    data_table.column("welsh_title", names.language(:welsh), cell_class: "wrap"),
    data_table.column("english_title", names.language(:english), cell_class: "wrap"),
    data_table.column("topic", say(:topic), sortable: false, options: topics),
    data_table.column("stage", say(:stage), options: stages),
    data_table.column("changed", say(:changed)),
  ]
}

view Cell(card: Card, field: Str) {
  match field {
    "welsh_title" => <a class="row-link" href="/board/{card.id}">
      <Title text={card.welsh_title} tag="cy"/>
    </a>
    "english_title" => <Title text={card.english_title} tag="en"/>
    "topic" => "{names.topic(card.topic)}"
    "stage" => <div>
      <span class="badge {tone(card.stage)}">{names.stage(card.stage)}</span>
      <SetTimes times={card.times} is_cancelled={card.is_cancelled}/>
    </div>
    else => <When at={card.latest.at}/>
  }
}

view Title(text: Text?, tag: Literal) {
  if text is some(title) {
    <span lang={tag}>{title}</span>
  } else {
    <em class="muted">{say(:not_written)}</em>
  }
}

table tone(stage: Stage) -> Literal {
  :reconcile                   => "warning"
  :into_welsh or :into_english => "hue-1"
  :ready or :scheduled         => "primary"
  :published                   => "success"
  :ended or :archived          => "muted"
}
