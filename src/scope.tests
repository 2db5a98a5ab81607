import system { FakeDisk }
import ./machine { FakeLinux, link_to }

with Fs, Disk, FileInfo, FileControl = FakeDisk.new(), Linux = FakeLinux.new()

fn resolved(given: Str) -> Text {
  link_to("/w/site", "/w/link")
  link_to("../w/./link/db/", "/w/deep")
  link_to("circle", "/w/circle")
  Scope.resolve(given).path.utf8_lossy()
}

test resolved {
  "site"             => "/w/site"
  "site/"            => "/w/site"
  "/w//site"         => "/w/site"
  "./site/db/.."     => "/w/site"
  "link"             => "/w/site"
  "deep/app.log"     => "/w/site/db/app.log"
  "deep/.."          => "/w/site"
  "removed/../link/" => "/w/site"
  "."                => "/w"
  "../../.."         => "/"
  "//"               => "/"
}

test "a loop of links is refused" { expect resolved("circle/x") fails Unresolved.link_loop }

test "only a relative path needs the current folder" {
  Linux.working_folder = none
  expect resolved(each(".", "..", "site")) fails Unresolved.no_current_folder
  expect resolved("/w/link") == "/w/site"

  Linux.working_folder = "/"
  expect resolved("w/link") == "/w/site"
}

test "a name that may not be looked at is taken as written, but one on a failing disk isn't" {
  Linux.read_link.answer_next(linux.denied)
  expect resolved("link") == "/w/link"
  Linux.read_link.answer_next(linux.io_error)
  expect resolved("link") fails linux.Error { number: 5 }
}

fn takes_in(path: Str, was: Str) -> Bool { Scope.resolve(path).has(was) }

test takes_in {
  "/w/site", "/w/site"      => true
  "/w/site", "/w/site/db/x" => true
  "/w/site", "/w/site2/x"   => false
  "/w/site", "/w"           => false
  "/w/site", ""             => false
  "/", "/w"                 => true
  "/", ""                   => true
}

fn route(path: Str, was: Str) -> Text { Scope.resolve(path).route_to(was).utf8_lossy() }

test route {
  "/w/site", "/w/site/db/old/x" => "db/old"
  "/w/site", "/w/site/x"        => ""
  "/w/site", "/w/site"          => ""
  "/", "/w/site/x"              => "w/site"
  "/", "/x"                     => ""
  "/", ""                       => ""
}
