// Saves the files of each age, and prints their names.
import io
import ./description { Description }
import ./history { Ages, History, panel_at, panel_fits_description }
import ./masks
import ./panel { Panel }
import ./picture
import ./snapshot { Kind, files_at }

pub fn save_snapshots(folder: Path, description: Description, ages: Ages, kinds: [Kind]) {
  proved require description.is_in_order()

  // An extra snapshot can't alter the history, since `panel_at` isn't told of any.
  claim before save_snapshot(_, _, shown, _) {
    identical(panel_at(description, shown.age), some(shown))
  }

  // Just the ages that were asked for are saved.
  claim before save_snapshot(_, _, shown, _) { ages.has(shown.age) }
  claim before save_snapshot(_, _, _, saved_kinds) { saved_kinds == kinds }
  claim if succeeds {
    every age in ages {
      any save_snapshot(_, _, shown, _) returned _ { shown.age == age }
    }
  }

  var history = History.new(description)
  for age in ages {
    history.go_to(age)
    proof panel_fits_description(description, age)
    save_snapshot(folder, description, history.panel, kinds)
  }
}

fn save_snapshot(folder: Path, description: Description, panel: Panel, kinds: [Kind]) {
  proved require panel.has_coats_and_leaks_of(description)

  // The picture and its masks are all drawn from this one panel, and from nothing else.
  claim before save(_, _, contents) {
    contents == picture.draw(panel)
      or any layer in masks.layers(panel.paintwork.applied, panel.leaks()) {
        contents == masks.draw(panel, layer)
      }
  }

  // Just the chosen kinds are saved. The kinds have no say in a file's name or its bytes.
  spec all = snapshot.images(panel.paintwork.applied, panel.leaks())
  claim before save(_, name, contents) {
    any image in all {
      kinds.has(image.kind())
        and name == image.file_name(panel.age, panel.paintwork.applied, panel.leaks())
        and contents == image.draw(panel)
    }
  }

  // No file of those kinds is skipped.
  claim if succeeds {
    every image in all {
      not kinds.has(image.kind()) or any save(_, name, _) returned _ {
        name == image.file_name(panel.age, panel.paintwork.applied, panel.leaks())
      }
    }
  }

  for file in files_at(description, panel.age) {
    if file.is_among(kinds) { save(folder, file.name, file.image.draw(panel)) }
  }
}

fn save(folder: Path, name: Str, contents: [u8]) {
  claim before io.save(_, saved, _) { saved == contents }

  io.save("{folder}/{name}", contents, durable: false)
  Console.print(name)
}
