expect find_render("[render 12]") == 12
expect find_render("P6\n# [render 007]\n1 1\n255\n") == 7
expect find_render(concat([[0x76, 0x2f, 0x31, 0x01, 0xff, 0], "comments", [0], "[render 3]"])) == 3
expect find_render("[render farm] [render ] [render 2] [render 9]") == 2

test "a tag that's cut off or malformed names no render" {
  header = each(
    "",
    "[render 12",
    "[render -1]",
    "[render 1 2]",
    "render 1",
    "[render 1000000000000000000]",
  )
  expect find_render(header) is none
}

test "the tag is found whatever follows it" (render: Render, picture: List<u8>) {
  expect find_render(concat(["[render {render}]", picture])) == render
}
