import file_details
import system { FakeDisk }
import ./helpers { ticket }
import ./holders { TryAgain }

with Fs, Disk, FileInfo, FileControl = FakeDisk.new()

fn look_in_shot(name: Str, role: Role) -> Look {
  var holders = Holders.new()
  look_at(io.Folder.open_to_read("shot"), name, role, Layers.unnamed(), edit holders)
}

fn contents_of(bytes: [u8], role: Role) -> Contents {
  Fs.files["shot/file"] = bytes
  look_in_shot("file", role).contents
}

test "a file is read as its role says" {
  expect contents_of("[render 3]abc", :frame(0, 1)) == :rendered(3, 13)
  expect contents_of("", :frame(0, 1)) == :headerless
  expect contents_of("[render 3]abc", :draft(0, 1)) == :unread
  expect contents_of("render 3\nframes 1-2", :ticket) == :ticket(ticket(3, "1-2"))
  expect contents_of("render 3", :ticket) == :unusable("it needs a line such as: frames 1001-1100")
  expect look_in_shot("other", :frame(0, 1)) == Look { contents: :gone }
}

test "a tag counts anywhere in the first 64 KiB, and nowhere after" {
  before = each(4090, 65_526)
  expect contents_of(" ".repeat(before) + "[render 3]", :frame(0, 1)) == :rendered(3, before + 10)
  expect contents_of(" ".repeat(65_527) + "[render 3]", :frame(0, 1)) == :headerless
}

test "a ticket over 16 MiB isn't read" {
  contents = "render 3\nframes 1-2\n#".pad_end((16 << 20) + 1)
  expect contents_of(contents, :ticket) is :unusable(_)
}

test "a file that's open for writing isn't read" {
  Fs.files["shot/file"] = copy "[render 3]".bytes
  _writer = io.open_to_write("shot/file")
  look = look_in_shot("file", :frame(0, 1))
  expect look.system_says is :open and look.contents == :unread
}

test "a file that's too busy to open for a quarter of a second counts as open for writing" {
  Fs.files["shot/file"] = copy "[render 3]".bytes
  folder = io.Folder.open_to_read("shot")
  role = each(Role.ticket, Role.frame(0, 1))
  var holders = Holders.new()
  for pause in [249ms, 1ms] {
    Disk.open.answer_next(:failed(:busy))
    expect look_at(folder, "file", role, Layers.unnamed(), edit holders) fails TryAgain {}
    _ = tasks.sleep(pause)
  }

  Disk.open.answer_next(:failed(:busy))
  look = look_at(folder, "file", role, Layers.unnamed(), edit holders)
  expect look.system_says is :open and look.contents == :unread
}

test "a poll and the look after it give a holder its time just once" {
  Fs.files["shot/file"] = copy "[render 3]".bytes
  folder = io.Folder.open_to_read("shot")
  look = look_in_shot("file", :frame(0, 1))
  var holders = Holders.new()
  for _ in 0..3 { FileInfo.has_writer_in.answer_next(:failed(:busy)) }
  expect has_changed(folder, "file", look, edit holders) fails TryAgain {}
  _ = tasks.sleep(250ms)
  expect has_changed(folder, "file", look, edit holders)
  expect look_at(folder, "file", :frame(0, 1), Layers.unnamed(), edit holders).system_says is :open
}

test "a link or a folder in a frame's place is unusable" {
  Fs.files["shot/folder/file"] = copy "[render 3]".bytes
  file_details.make_symlink("folder/file", "shot/link")
  look = look_in_shot(each("link", "folder"), :frame(0, 1))
  expect look.contents == :unusable("it isn't a regular file")
}

test "a frame that can't be read isn't taken for a missing one" {
  Fs.denied = ["shot/file"]
  expect contents_of("[render 3]", :frame(0, 1)) == :unusable("access is denied")
}

test "a file counts as changed once it's opened, resized, removed or denied, and not again after" {
  Fs.files["shot/file"] = copy "[render 3]".bytes
  folder = io.Folder.open_to_read("shot")
  look = look_in_shot("file", :frame(0, 1))
  var holders = Holders.new()
  expect not has_changed(folder, "file", look, edit holders)

  var writer: io.File? = none
  match each(0..4) {
    0 => writer = io.open_to_write("shot/file")
    1 => Fs.files["shot/file"] = copy "[render 3] ".bytes
    2 => io.remove("shot/file")
    else => Fs.denied = ["shot/file"]
  }

  expect has_changed(folder, "file", look, edit holders)
  expect not has_changed(folder, "file", look_in_shot("file", :frame(0, 1)), edit holders)
  if take writer is some(file) { file.close() }
}
