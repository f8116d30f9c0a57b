// These tests run the real main on a simulated machine.
import server/scenarios {
  CommandResult, read_file, read_file_bytes, run_command, start_command, write_file,
}
import ./png_writer

const small_design: Str = embed "../test/golden/small.quilt"
const small_sketch: Str = embed "../test/golden/small.txt"
const small_instructions: Str = embed "../test/golden/small.out"
const wave_design: Str = embed "../examples/wave.quilt"
const wave_sketch: Str = embed "../examples/wave.txt"
const readme: Str = embed "../README.md"
const readme_design: Str = embed "../examples/ribbon.quilt"
const readme_sketch: Str = embed "../examples/ribbon.txt"
const golden_files = embed "../test/golden/"

// These are parts of designs.
const night_and_white = "fabric N black Night\nfabric W white White\n"
const two_strips = "strip 2\nwidths 1 to 3 by 1\nsteps 0 to 1\n{night_and_white}"
const four_strips = """
  strip 2
  steps 1 to 1
  fabric W #fbf3e4 Cream
  fabric R #d23c55 Red
  fabric N #2b1b45 Night
  fabric S #6f93c4 Cornflower

  """

const ribbon_design = "width 8\nstrip 2\nwidths 1, 2, 4\nsteps 0 to 1\n{night_and_white}tube NWWW\n"
const diagonal_design = "width 8\nwidths 1, 2, 3\n{four_strips}"
const diagonal_sketch = "WRNS\nRNSW\nNSWR\nSWRN\n"

// The machine starts with the small design and its sketch, for the tests of the command line.
fn with_tool(scene: fn()) {
  scenarios.run(
    main,
    autostart: false,
    files: [("design", small_design), ("sketch", small_sketch)],
    scene,
  )
}

// Any preview is saved as out.png.
fn run_design(design: [u8], picture: [u8]) -> CommandResult {
  write_file("design", design)
  write_file("picture", picture)
  run_command("design picture -p out.png")
}

fn refusal(exit_code: Int, message: Str) -> CommandResult {
  CommandResult { exit_code, stderr: "quiltplan: {message}\n" }
}

fn golden(name: Str) -> List<u8> {
  (golden_files.first_where(file => file.0 == name) else panic("it's in test/golden")).1
}

fn golden_plan(name: Str) -> CommandResult { CommandResult { stdout: golden(name).utf8_lossy() } }

// Returns a sketch that's all dots, apart from two rows.
fn sparse_sketch(height: Size, first: (Size, Str), second: (Size, Str)) -> Text {
  var rows = List.filled(height, ".".repeat(first.1.size) + "\n")
  for (y, row) in [first, second] { rows[y] = "{row}\n" }
  rows.join("")
}

// Choosing the columns

test "a plan that was checked by hand" with scenarios {
  with_tool(() => {
    expect run_command("design sketch") == CommandResult { stdout: small_instructions }
  })
}

test "README.md shows its first example's files, and two tables of their plan" with scenarios {
  with_tool(() => {
    parts = run_design(readme_design, readme_sketch).stdout.split_text("\n\n").list()
    for shown in [readme_design, readme_sketch, parts[2], parts[8]] {
      expect readme.contains(shown.lines().map(line => "    {line}\n").join(""))
    }
  })
}

test "a step is counted between the seams, whichever way up the columns are" with scenarios {
  name = each("turned-step", "turned-in-place")
  with_tool(() => {
    expect run_design(golden("{name}.quilt"), golden("{name}.txt")) == golden_plan("{name}.out")
  })
}

test "the tube isn't rearranged to suit the picture" with scenarios {
  with_tool(() => {
    expect run_design(golden("fixed-order.quilt"), golden("fixed-order.txt"))
      == golden_plan("fixed-order.out")
  })
}

// Cutting the rings

test "rings that don't fit in one tube are cut whole from another" with scenarios {
  with_tool(() => {
    expect run_design(golden("two-tubes.quilt"), golden("two-tubes.txt"))
      == golden_plan("two-tubes.out")
  })
}

test "rings are cut from the fewest tubes" with scenarios {
  name = each("rings-exact-fill", "rings-two-widths", "rings-centimeters", "rings-nine-tubes")
  with_tool(() => {
    expect run_design(golden("{name}.quilt"), golden("{name}.txt")) == golden_plan("{name}.out")
  })
}

test "rings go to the first tube with room, if no other way takes fewer" with scenarios {
  (name, sketch) = each(
    ("rings-just-short", "rings-exact-fill"),
    ("rings-no-piecing", "rings-no-piecing"),
    ("rings-first-fit-kept", "rings-first-fit-kept"),
  )

  with_tool(() => {
    expect run_design(golden("{name}.quilt"), golden("{sketch}.txt")) == golden_plan("{name}.out")
  })
}

test "the wave takes two tubes when it's 61 inches wide" with scenarios {
  with_tool(() => {
    wider = wave_design.replace("width 36", "width 61")
    printed = run_design(wider.replace("1/2 to 2 1/2 by 1/4", "1 to 3 by 1/2"), wave_sketch).stdout
    expect printed.contains("SEW 2 TUBES") and printed.count("3/8 yd") == 9
  })
}

// Limits on tubes and fabric

test "a plan that takes too many tubes is fitted to the limit" with scenarios {
  with_tool(() => {
    expect run_design(golden("fit-one-tube.quilt"), golden("four-fabrics.txt"))
      == golden_plan("fit-one-tube.out")
  })
}

test "a plan that's within the limit is kept, though column order wouldn't fit" with scenarios {
  with_tool(() => {
    expect run_design(golden("fit-already.quilt"), golden("fit-already.txt"))
      == golden_plan("fit-already.out")
  })
}

test "a plan keeps to the fabric that I have, and says what's spare" with scenarios {
  (name, sketch) = each(
    ("have-lengths", "three-fabrics"),
    ("have-centimeters", "have-centimeters"),
    ("have-just-enough", "have-just-enough"),
  )

  with_tool(() => {
    expect run_design(golden("{name}.quilt"), golden("{sketch}.txt")) == golden_plan("{name}.out")
  })
}

test "a fabric that I have and don't use adds the spare column, from a sketch or its preview"
    with scenarios {
  with_tool(() => {
    (design, expected) = (golden("unused-fabric.quilt"), golden_plan("unused-fabric.out"))
    expect run_design(design, golden("unused-fabric.txt")) == expected
    expect run_design(design, read_file_bytes("out.png") else panic("it was saved")) == expected
  })
}

test "a limit that no plan meets is explained, and no preview is saved" with scenarios {
  with_tool(() => {
    expect run_design("width 15\nwidths 3\nfabric-width 10\n{four_strips}tubes 2", diagonal_sketch)
      == refusal(1, "this quilt needs at least 3 tubes. The 'tubes' line allows only 2")

    wide = "width 60\nwidths 1, 2, 3\n{four_strips}"
    expect run_design("{wide}have W 1 yd\nhave N 1/8 yd", diagonal_sketch) == refusal(
      1,
      "this quilt needs at least 2 tubes. "
        + "Night (N) needs 5 in altogether, for 2 strips, and you have 4 1/2 in",
    )
    expect read_file_bytes("out.png") is none
  })
}

test "a quilt that's too large to fit is told to try a rounder seam" with scenarios {
  design =
    "units cm\nwidth 300\nstrip 4\nwidths 1 to 10 by 0.5\nsteps 0 to 26\nseam 0.635\ntubes 5\n"
      + "{night_and_white}tube {"N".repeat(26)}{"W".repeat(26)}\n"
  with_tool(() => {
    expect run_design(design, "{"NW".repeat(150)}\n{"WN".repeat(150)}\n") == refusal(
      1,
      "this quilt is too large to fit to a limit on tubes or fabric. "
        + "Try fewer widths, rounder ones, or a rounder seam",
    )
  })
}

// The extra

test "each length of fabric takes the extra once, and precut strips take none" with scenarios {
  (name, sketch) = each(
    ("extra-inches", "four-fabrics"),
    ("extra-three-tubes", "three-fabrics"),
    ("extra-centimeters", "three-fabrics"),
    ("extra-have", "four-fabrics"),
    ("extra-fitted", "four-fabrics"),
    ("extra-short", "four-fabrics"),
  )

  with_tool(() => {
    expect run_design(golden("{name}.quilt"), golden("{sketch}.txt")) == golden_plan("{name}.out")
  })
}

test "a fabric that covers its strips but not the extra is short" with scenarios {
  with_tool(() => {
    expect run_design("{diagonal_design}have N 1/8 yd\nextra 2 1/4", diagonal_sketch) == refusal(
      1,
      "this quilt needs at least 1 tube. "
        + "Night (N) needs 4 3/4 in altogether, for 1 strip and 2 1/4 in extra, and you have 4 1/2 in",
    )
    expect run_design("{diagonal_design}have N 4 3/4 in\nextra 2 1/4", diagonal_sketch).stdout
      .contains("N       Night       1       4 3/4 in   none    0 in\n")
  })
}

test "a plan that would leave too little for the extra is fitted to fewer tubes" with scenarios {
  with_tool(() => {
    (design, sketch) = (golden("extra-fitted.quilt"), golden("four-fabrics.txt"))
    expect run_design(design.replace("tubes 1", "have N 7 in"), sketch).stdout
      .contains("SEW 2 TUBES")

    printed = run_design(design.replace("tubes 1", "have N 6.99 in"), sketch).stdout
    expect printed.contains("Planned to fit 1 tube. With no limit, it would take 2.")
    expect printed.contains("N       Night       1       4 1/2 in   none    2.49 in\n")
  })
}

test "a fitted plan that leaves enough for the extra is kept, with its preview" with scenarios {
  with_tool(() => {
    // The fabric gives four strips, or three after the extra. Fitted to four tubes, it takes three.
    design = "width 15\nwidths 2, 3\nfabric-width 6\nhave N 10 in\n{four_strips}"
    sketch = "RRRNNNSSSNNNRRR\nNNNSSSWWWSSSNNN\nSSSWWWRRRWWWSSS\nWWWRRRNNNRRRWWW\n"
    without = run_design(design, sketch).stdout
    preview = read_file_bytes("out.png")
    expect without.contains("Planned to fit 4 tubes") and without.contains("SEW 3 TUBES")

    printed = run_design("{design}extra 2 1/2", sketch).stdout
    expect printed.contains("N       Night       3       10 in      none    0 in\n")
    expect printed == golden_plan("extra-kept.out").stdout  // Three other plans score as well.
    expect printed.cut_text("1. CUT").0 == without.cut_text("1. CUT").0
    expect printed.cut_text("2. SEW").1 == without.cut_text("2. SEW").1
    expect read_file_bytes("out.png") == preview
  })
}

// Reading the picture

test "a sketch that's drawn with leading spaces is refused" with scenarios {
  (sketch, line) =
    each(("NN\n  NN\n    NN\n      NN\n", 2), ("\n  NN..\n  .NN.\n\t\t..NN\nNN..\n", 4))
  with_tool(() => {
    expect run_design(ribbon_design, sketch) == refusal(
      2,
      "picture: line {line}: this row isn't indented like the first one. "
        + "Use dots, and not spaces or tabs, to move its letters over",
    )
  })
}

test "a sketch whose rows are all indented alike keeps its shape" with scenarios {
  with_tool(() => {
    sketch = "\r\n \tNN......  \r\n \t..NN....\r\n   \r\n \t....NN..\t\r\n \t......NN"
    expect run_design(ribbon_design, sketch) == golden_plan("ribbon.out")
  })
}

test "a drawing of smooth pen strokes gets its plan" with scenarios {
  name = each("gray", "layer", "color")
  with_tool(() => {
    expect run_design(golden("lines.quilt"), golden("{name}.png")) == golden_plan("{name}-plan.txt")
  })
}

test "a picture that's tagged as rotated gets its upright plan and preview" with scenarios {
  with_tool(() => {
    upright = run_design(ribbon_design, golden("upright.png"))
    preview = read_file_bytes("out.png")
    columns = upright.stdout.lines().filter_map(line => line.cut_text("upright  ").1)
    expect columns.join(", ") == "WNWW, WWNW, WWWN, NWWW"

    expect run_design(ribbon_design, golden("sideways.png")) == upright
    expect read_file_bytes("out.png") == preview
  })
}

test "a plan says that its picture is too faint, unless a cell's opacity rounds to 8"
    with scenarios {
  // A row has 7.29 of a cell's 255 in the first sketch, and 7.5 in the second.
  (height, y, plan) = each((70, 52, "faint.out"), (68, 51, "faint-just-enough.out"))
  with_tool(() => {
    expect run_design("width 4\n{two_strips}", sparse_sketch(height, (17, ".NNN"), (y, "N...")))
      == golden_plan(plan)
  })
}

test "a fitted plan says that its picture is too faint, after its limit" with scenarios {
  with_tool(() => {
    design = "width 5\nfabric-width 6\ntubes 1\n{two_strips}"
    expect run_design(design, sparse_sketch(80, (20, "..N.N"), (60, "NN.N.")))
      == golden_plan("faint-fitted.out")
  })
}

test "a picture that can't be read is explained" with scenarios {
  with_tool(() => {
    write_file("a.png", png_writer.signature)
    write_file("a.jpg", [0xff, 0xd8, 0xff, 0xe0])
    expect run_command("design a.png") == refusal(2, "a.png: the PNG is incomplete")
    expect run_command("design a.jpg")
      == refusal(2, "a.jpg: a picture has to be a PNG, or a sketch in letters")
    expect run_command("a.png design") == refusal(2, "a.png: a design has to be text, in UTF-8")
  })
}

// Mistakes in the design, and which refusal comes first

test "a mistake names its file" with scenarios {
  with_tool(() => {
    write_file("bad", "steps 1 to 2\n")
    expect run_command("bad sketch") == refusal(2, "bad: there's no 'fabric' line")
    expect run_command("design bad") == refusal(2, "bad: line 1: no fabric has the letter 's'")
    expect run_command("gone sketch") == refusal(2, "gone: no such file or folder")
    expect run_command("design gone") == refusal(2, "gone: no such file or folder")
    expect run_command("design").exit_code == 2
  })
}

test "a range that misses its end is refused, whether or not its widths add up" with scenarios {
  design = "width {each("6 1/2", "6")}\nstrip 2\nwidths 3, 1 to 2 1/2 by 1\nsteps 0 to 1\n{night_and_white}"
  with_tool(() => {
    expect run_design(design, "NW\nWN\n") == refusal(
      2,
      "design: line 3: '1 to 2 1/2 by 1' doesn't land on its end. "
        + "The last width that it reaches is 2 in",
    )
  })
}

test "a bad extra, or a second one, is refused with its line" with scenarios {
  with_tool(() => {
    percent = run_design("{diagonal_design}extra 5%", diagonal_sketch)
    expect percent.exit_code == 2 and percent.stdout == ""
    expect percent.stderr.contains("design: line 9: '5%' isn't a length")
    expect run_design("width 8\nwidths 1, 2, 3\nextra 2\n{four_strips}extra 3", diagonal_sketch)
      == refusal(2, "design: line 10: 'extra' was already set on line 3")
  })
}

test "limits that no plan meets are explained" with scenarios {
  with_tool(() => {
    expect run_design(small_design.replace("width 6\nstrip", "width 6 1/2\nstrip"), small_sketch)
      == refusal(1, "no mix of the widths adds up to 6 1/2 in. Try a quilt of 6 in or 7 in")
    expect run_design(small_design.replace("width 6\nstrip", "width 1/2\nstrip"), small_sketch)
      == refusal(1, "no mix of the widths adds up to 1/2 in. Try a quilt of 1 in")
  })
}

test "mistakes, and widths that don't add up, come before a limit that's too low" with scenarios {
  with_tool(() => {
    wrong_unit = run_design("{diagonal_design}have N 1 m", diagonal_sketch)
    expect wrong_unit.exit_code == 2 and wrong_unit.stderr.contains("design: line 9: expected")
    expect run_design("{diagonal_design}have N 1 in", "X")
      == refusal(2, "picture: line 1: no fabric has the letter 'X'")
    expect run_design("width 8\nwidths 3\n{four_strips}have N 1 in", diagonal_sketch)
      == refusal(1, "no mix of the widths adds up to 8 in. Try a quilt of 6 in or 9 in")
  })
}

test "a mistake in the picture comes before widths that don't add up" with scenarios {
  with_tool(() => {
    design = "width 8\nwidths 3\n{four_strips}"
    expect run_design(design, diagonal_sketch)
      == refusal(1, "no mix of the widths adds up to 8 in. Try a quilt of 6 in or 9 in")
    expect run_design(design, "WRNS\nRNS\n")
      == refusal(2, "picture: line 2: this row isn't as long as the first one")
  })
}

// The preview and the output

test "a preview is saved beside the same instructions" with scenarios {
  with_tool(() => {
    expect run_command("design sketch -p out.png") == CommandResult { stdout: small_instructions }
    expect read_file_bytes("out.png")?.starts_with(png_writer.signature) == true
  })
}

test "a plan's own preview gives the same plan" with scenarios {
  with_tool(() => {
    expect run_command("design sketch -p out.png").exit_code == 0
    expect run_command("design out.png") == CommandResult { stdout: small_instructions }
  })
}

test "the preview shows the fitted plan" with scenarios {
  with_tool(() => {
    design = golden("fit-one-tube.quilt")
    fitted = run_design(design, golden("four-fabrics.txt")).stdout
    preview = read_file_bytes("out.png") else panic("it was saved")
    expect run_design(design.replace("tubes 1\n", ""), preview).stdout
      == fitted.replace("Planned to fit 1 tube. With no limit, it would take 2.\n", "")
  })
}

test "a preview never overwrites an input" with scenarios {
  with_tool(() => {
    for name in ["design", "./sketch"] {
      expect run_command("design sketch --preview {name}")
        == refusal(2, "{name}: the preview would overwrite an input")
    }

    expect read_file("design") == small_design and read_file("sketch") == small_sketch
  })
}

test "a preview that can't be saved is reported" with scenarios {
  with_tool(() => {
    expect run_command("design sketch -p gone/out.png")
      == refusal(3, "gone/out.png: no such file or folder")
  })
}

test "a reader that goes away ends the tool with 141" with scenarios {
  with_tool(() => {
    process = start_command("design sketch")
    process.close_output()
    expect process.wait_for_exit(1m) == 141
  })
}
