// What every page has in common.
import markup { Html }
import server/http { Response }
import server/page
import ./access { Viewer }

const style: Html = embed "style.html"

// A page that doesn't depend on who is signed in.
pub fn public_page(title: Str, content: Html, status: u16 = 200) -> Response {
  page.html(status, document(title, "", content))
}

pub fn member_page(viewer: Viewer, title: Str, content: Html, status: u16 = 200) -> Response {
  page.html(status, document(title, navigation(viewer), content))
}

pub fn alert(problem: Str?) -> Html {
  message = problem else return ""
  "<p class='alert' role='alert'>{message}</p>"
}

fn navigation(viewer: Viewer) -> Html {
  """
    <a href="/">Machines</a>
    <form method="post" action="/logout">
      <a href="/account">{viewer.name}</a> <button class="quiet">Sign out</button>
    </form>
    """
}

fn document(title: Str, links: Html, content: Html) -> Html {
  """
    <!doctype html>
    <html lang="en">
    <meta charset="utf-8">
    <meta name="viewport" content="width=device-width, initial-scale=1">
    <title>{title} · Offset approval</title>
    {style}
    <header><a class="brand" href="/">Offset approval</a>{links}</header>
    <main><h1>{title}</h1>{content}</main>
    </html>
    """
}
