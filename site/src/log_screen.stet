// The whole lab's log. Its search, filter and page are kept in the address.
import icons { Icon }
import extra/data_table { Query }
import ../../src/log
import ./layout { Shell }
import ./log_table { LogTable }

view LogScreen(
  edit search: Text = "",
  edit filter: Text = "",
  edit sort: Text = "",
  edit page: Int = 1,
  edit page_size: Int = 25,
) at "/log" in Shell {
  live query = Query {
    search: @search,
    filter: @filter,
    sort: @sort,
    page: @page,
    page_size: @page_size,
  }

  live found = await Server.log.page(none, Query {
    search: @search,
    filter: @filter,
    sort: @sort,
    page: @page,
    page_size: @page_size,
  })

  <title>"Log"</title>
  <header>
    <hgroup>
      <h1>"Log"</h1>
      <p>"Every milligram that has gone into or out of a bottle."</p>
    </hgroup>
    <a class="button" href="/log.csv" download="log.csv"><Icon name={icons.download}/>"Download"</a>
  </header>
  <LogTable
    found={@found}
    query={@query}
    on.query={(@search, @filter, @sort, @page, @page_size) = value.parts()}
  />
}
