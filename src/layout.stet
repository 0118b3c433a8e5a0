// What every page has in common.
import markup { Html }
import time
import server/http { Response }
import server/page
import ./access { Viewer }
import ./axes { Axis, Microns }
import ./state { Signature }

const style: Html = embed "style.html"

// A page that doesn't depend on who is signed in.
pub fn public_page(title: Str, content: Html, status: u16 = 200) -> Response {
  page.html(status, document(title, "", content))
}

pub fn member_page(viewer: Viewer, title: Str, content: Html, status: u16 = 200) -> Response {
  page.html(status, document(title, navigation(viewer), content))
}

pub fn alert(problem: Str?) -> Html {
  message = problem else return ""
  "<p class='alert' role='alert'>{message}</p>"
}

pub fn axis_heading(axis: Axis) -> Html { "<th class='number'>{axis.letter} (µm)</th>" }

// Microns are shown without separators, which could be misread as the decimal mark of millimeters.
pub fn microns_cell(value: Microns?) -> Html {
  microns = value else return "<td class='number unset'>not set</td>"
  "<td class='number'>{microns}</td>"
}

pub fn microns_input(name: Str, label: Str, value: Int?) -> Html {
  "<input type='number' step='1' name='{name}' aria-label='{label}' value='{value}'>"
}

pub fn time_text(moment: Moment) -> Text {
  clock = time.time_of_day(moment)
  "{time.date(moment)} {clock.hour.zero_pad(2)}:{clock.minute.zero_pad(2)} UTC"
}

pub fn signed(signature: Signature) -> Html {
  "<strong>{signature.name}</strong> at {time_text(signature.at)}"
}

pub const page_size = 50

// Where a page of a long list starts.
pub data Paging is http.Query { from: Text = "" }

// What a page of a list says if it has no items. Only the first can tell that the list is empty.
pub fn empty_page(paging: Paging, if_list_is_empty: Str) -> Html {
  if paging.from.is_empty() { return "<p>{if_list_is_empty}</p>" }
  "<p>There's nothing left on this page. <a href='?from='>Go to the first page</a></p>"
}

pub fn next_page_link(cursor: Str?) -> Html {
  next = cursor else return ""
  "<p><a href='?from={next}'>Next page</a></p>"
}

fn navigation(viewer: Viewer) -> Html {
  var links = List<Html>()
  if viewer.has_role(:operator) {
    links.push("<a href='/'>Machines</a><a href='/proposals'>Pending proposals</a>")
  }

  if viewer.has_role(:admin) { links.push("<a href='/people'>People</a>") }
  """
    {links}
    <form method="post" action="/logout">
      <a href="/account">{viewer.name}</a> <button class="quiet">Sign out</button>
    </form>
    """
}

fn document(title: Str, links: Html, content: Html) -> Html {
  """
    <!doctype html>
    <html lang="en">
    <meta charset="utf-8">
    <meta name="viewport" content="width=device-width, initial-scale=1">
    <title>{title} · Offset approval</title>
    {style}
    <header><a class="brand" href="/">Offset approval</a>{links}</header>
    <main><h1>{title}</h1>{content}</main>
    </html>
    """
}
