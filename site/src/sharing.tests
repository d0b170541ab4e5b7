import test_tabs { css, open_tab }
import ./helpers { copied_link, home_run, open_link }

with test_tabs

test "a made round offers its link, and no other round does" {
  expect not open_tab("/").is_visible("Copy link")
  tab = open_link("/?from=me&chart=...../.p.c./...../...w.&bridges=pc2,cw3&title=Home+Run#top")
  tab.reload()
  expect copied_link(tab) == home_run and tab.is_visible("Link copied.")
  expect tab.count(css(".uncopied")) == 0
}

type LockedClipboard {}

LockedClipboard is Copier {
  fn write(self, text: Str) -> Copier.write { :refused }
}

test "a link that can't be copied is shown" with Copier = LockedClipboard {} {
  tab = open_link(home_run)
  tab.click("Copy link")
  expect tab.value(css(".uncopied textarea")).ends_with(home_run)
  tab.click("Close")
  expect tab.count(css(".uncopied")) == 0 and tab.count(css(".toast")) == 0
}
