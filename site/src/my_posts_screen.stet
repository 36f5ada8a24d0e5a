// A trader's own posts, with the live ones first.
import locale
import extra/data_table { Query }
import ../../share/ticket { month_label }
import ../../src/my_posts { OwnPost }
import ./author_buttons { AuthorButtons }
import ./books { PostedPrice }
import ./connection { OutOfDateNotice }
import ./layout { Shell }
import ./ticket_form { open_ticket }

const headings: [(Str, Str)] = [
  ("post", "Post"), ("price", "Price"), ("posted", "Posted"), ("expires", "Good until"),
  ("status", "Status"),
]

view MyPostsScreen(edit page: Int = 1, edit page_size: Int = 25) at "/mine" in Shell {
  live found = await Server.my_posts.list(Query { page: @page, page_size: @page_size })
  live query = Query { page: @page, page_size: @page_size }
  live columns = headings.map(((field, label)) => data_table.column(field, label, has_data: false))
    + [data_table.actions_column("Changes", width: 190)]
  live table = data_table.table(
    @found.rows,
    own => own.id,
    @columns,
    @query,
    server_total: @found.total,
    is_loading: @found.query != @query,
    on.query: (@page, @page_size) = (value.page, value.page_size),
  )

  <title>"My posts · Soybean Desk"</title>
  <hgroup>
    <h1>"My posts"</h1>
    <p>"Once a post has ended, only you can see it."</p>
  </hgroup>
  <OutOfDateNotice/>
  <data_table.Table
    table={@table}
    class="my-posts"
    label="My posts"
    empty="You haven't posted a bid or an offer yet."
  >
    view cell(own, field) { <Cell own={own} field={field}/> }
  </data_table.Table>
  if @found.total > 0 { <data_table.Footer table={@table}/> }
}

view Cell(own: OwnPost, field: Str) {
  live said = own.ticket

  match field {
    "post" => <span class="what {@said.side.name}">
      <b>{@said.side.title}</b> " for {month_label(@said.month)}"
    </span>
    "price" => <PostedPrice said={@said}/>
    "posted" => "{locale.date_time(own.posted_at)}"
    "expires" => "{locale.date_time(@said.expires_at)}"
    "status" => match own.status {
      :live if connection.is_out_of_date => <span class="status">"Listed"</span>
      :live => <span class="status success">"Live"</span>
      :expired => <span class="status">"Expired"</span>
      :withdrawn => <span class="status">"Withdrawn"</span>
    }
    else => if own.status is :live {
      <AuthorButtons id={own.id} said={@said}/>
    } else {
      <div class="row author-buttons">
        <button
          class="small"
          aria-label="Post {@said.label()} again"
          on.click={open_ticket(:again(@said))}
        >
          "Post again"
        </button>
      </div>
    }
  }
}
