// Sets up the simulated machines that the commands are tested on, and looks at their disks.
import codec as text_codec
import server/scenarios { CommandResult, main_host, read_file_bytes, run_command, write_file }
import ../main { with_machine }
import ../picture { Icon, Picture }
import ../png
import ../resource
import ../samples { blank, icon }

pub fn ladder_of_icons() -> List<Icon> {
  [
    Icon { name: "4/dark/a.png", picture: icon(4, :dark) },
    Icon { name: "4/a.png", picture: icon(4) },
    Icon { name: "8.PNG", picture: icon(8) },
  ]
}

// Runs a test's commands on a machine that has those icons in the folder "in".
pub fn with_icons(scene: fn()) {
  with_machine(() => {
    for each_icon in ladder_of_icons() {
      write_file("in/{each_icon.name}", png.encode(each_icon.picture))
    }

    scene()
  })
}

pub fn with_resource(scene: fn()) {
  with_icons(() => {
    expect run_command("pack in r").exit_code == 0
    scene()
  })
}

// Runs a test's commands on a disk that ignores case, and has icons of those names in "r".
pub fn with_caseless_disk(names: [Text], scene: fn()) {
  with_machine(() => {
    main_host().edit_disk(disk => { disk.ignores_case = true })
    write_file("r", resource.write(names.map(name => blank(name))))
    scene()
  })
}

// Another program deflated these catalogs.
// - r1 and twin differ only in their parents, r2 is a later release, and bad has a wrong checksum.
// - forged.ladder has a name that no file could have, and good.ladder and private.ladder have odd
//   names that a file can.
// - nested.ladder has a.png and a.png/b.png.
// - two.ladder has a name that doesn't end in .png, and then one that no file could have.
// - In hurt.ladder, b.png is damaged, c.png is stored from it, and d.png from a.png.
const foreign_resources: List<(Text, Text)> = [
  (
    "r1",
    "SUNMRAFyFWABSBAAAEJQfxc/B3x1P34fPzd5NA08DD8/DzM/Mz1VHzx3P3M8dz03fz8/f0c9dHcQc3d/fx9fN0w8"
      + "P1w/fD8/Vxl/fxdPTkBybGZGekBISEBASmxmRnpASEhAQGpsZkZ6QEhgQEBabGZGekBoUEA/AAAMDSJGAQAMDSJG"
      + "AAAnel05AABvXlAvJkppKA==",
  ),
  (
    "twin",
    "SUNMRAFyFWABSBAAAEJfF1cPP0c/ID0Pd3c/Uz8wAT9/Mz19fwtVH09XTQ8/fw8ff319MDw/fH88M3t8fzUffAdv"
      + "fzx/cT88P383HHV/TUB6bH5udkBoaEBARmx+bnZAaGhAQGZsfm52QGhgQEBWbH5udkBYUEAfAgAMDSJGAAAMDSJG"
      + "AAAnel05AABvXlAvG2MAKQ==",
  ),
  (
    "r2",
    "SUNMRAFyFWABSBAAAEJfcxd/PH13PzN9c3Q3TwE3Tz89H3MxMHNVGV93f3w/HD9/DB5/fA0zf3FvPw98P381cHM/"
      + "cx8/Oz9/N39fP1xMTEB2XHFRfkBISEBATlxxUX5ASGRAQG5ccVF+QGhQQEBeXHFRfkBIYEA/AAAMDSJGAAB8JCNs"
      + "AQBvXlAvAAAnel05DhgWZg==",
  ),
  (
    "bad",
    "SUNMRAFyFWABSBAAAEJdP1c/fzN9P19PP3V+P38zf3QffyMzAz9VHx90NxdHfzwPSxY/f3x3MwMzf39/Pz99Bzd/"
      + "D1MNPAVPPH98MQ93TUB6XF5udkBISEBARlxebnZASEhAQGZcXm52QEhQQEBWXF5udkBocEAfAAAMDSJGAQAMDSJG"
      + "AAAnel05AABBQUFBSl9yIg==",
  ),
  (
    "forged.ladder",
    "SUNMRAFlFWABSBAAAEJxfnQcX30/P38fT3cHMz9xP3NvP393fD81HHxnfz8wMRcPBhwHD39/dT9dP38zV3x8THVP"
      + "Pzx/fxQ/Pz9zDQ9/TEBmXF5udkBISEBAb0lDUW9JfXVcXm52QEhIQD8AAAwNIkYAAAwNIkZoB00r",
  ),
  (
    "good.ladder",
    "SUNMRAFxFWABSBAAAEJff1d/O30PP38xPxQzPzx3PX8wPTx3DzM9F311P0d0Vx8fN14/PxxwBz83dT9/X3N8fz8/"
      + "DX84bw9fDDx8fA19T0BSakZmTE52ekBISEBAVmpGZkxOdnpASGBAQHd5Y0lMTnZ6QGhQQD8AAAwNIkYAACd6XTkA"
      + "AG9eUC9rdl99",
  ),
  (
    "private.ladder",
    "SUNMRAFjFWABSBAAAEI/AUU1HzF/Q3cfLwdfPXB/Pj8/fzN8c38/HXx3cz0fD1M/fFQ9f3c/djc/f38/Vw8PPDA8"
      + "fHczPVc/H1Z3Pz98Q0BfSUNdX0l9SV9JfUNfSX1BXE52ZkBwcEA/AAAMDSJGXS5vGA==",
  ),
  (
    "nested.ladder",
    "SUNMRAFkFWABSBAAAEIddzd/Pz9NP10zdBc/P0x3T3crPz8NP101HD93Pz9PFw9/DT9/U187f01MDz18H3MwTT8d"
      + "ME88PXR9YH9/Pz99T0BWXF5uTkBoaEBAVlxebk58dlxebk5AaFBAPwAADA0iRgAAJ3pdOSUpVnQ=",
  ),
  (
    "two.ladder",
    "SUNMRAFlFWABSBAAAEI9V3dMczYdCV4PNwcTT30/PzcUczF/P391ED90d3N8ExtPPxMfP0M/P39Nfz9MV08/H39/"
      + "f38zM3w/M1N/cz9/T0BOQnFJcUBoaEBAb2VTeW9lY21CYUF+QGhoQD8AAAwNIkYAAAwNIkZlGARl",
  ),
  (
    "hurt.ladder",
    "SUNMRAFyFWABSBAAAEI3fwV/AE0/PH1zdzQ/PHV8b3M9fV9Hf35VXz12fzw/PTE/P09DTX8Hf39/PBc/QxMzf38z"
      + "cz9xPRw8Dz98Pnx8T0BubGlJYUBQcEBAXmxpSWFASEhAQH5saUlhQEhIQEBBbGlJYUBQcEA/AAR5L3pFAABBQUFB"
      + "AgAMDSJGAQB5L3pFWEsSM2poXxs=",
  ),
]

pub fn with_foreign_resources(scene: fn()) {
  with_machine(() => {
    for (name, encoded) in foreign_resources {
      write_file(name, text_codec.from_base64(encoded) else panic("it's base64"))
    }

    scene()
  })
}

pub fn write_files(folder: Str, names: [Text]) {
  for name in names { write_file("{folder}/{name}", "old") }
}

// Returns the names of the files in and below a folder, in order.
pub fn files_in(folder: Str) -> List<Text> {
  paths = main_host().edit_disk(disk => disk.files.keys())
  paths.filter_map(path => Text(try path.strip_prefix("{folder}/"))).sorted()
}

pub fn is_folder(path: Str) -> Bool { main_host().edit_disk(disk => disk.is_folder(path)) }

pub fn picture_in(path: Str) -> Picture? {
  png.decode(try read_file_bytes(path)) catch _ { none }
}

pub fn has_every_icon(folder: Str) -> Bool {
  ladder_of_icons().all(wanted => picture_in("{folder}/{wanted.name}") == wanted.picture)
}

pub fn refusal(exit_code: Int, message: Str) -> CommandResult {
  CommandResult { exit_code, stderr: "ladder: {message}\n" }
}
