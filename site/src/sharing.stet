// Links to a throw. Opening one only sets the aim and pins any ghost, so the throw is still the
// visitor's to make.
import browser
import router
import widgets/toasts
import ./game
import ./ghost
import ./logbook
import ./phone
import ./rules/link { ghost_code, link_code, read_ghost_code, read_link_code }

pub fn follow_link() {
  // It pins the ghost that was read, for the link's own couple, and no other.
  claim before ghost.save_pin(for_couple, at_aim) {
    any read_link_code(_) returned some(linked) {
      for_couple == linked.0 and read_ghost_code(linked.1, _) returned :at(at_aim)
    }
  }

  claim after read_ghost_code(_, _) returned :at(_) { ghost.save_pin called }

  // It starts no film, drops no ghost, and saves nothing as the visitor's own throw.
  claim before game.show(scene) { scene.film is none }
  claim ghost.forget_pin never called and logbook.forget never called
  claim before logbook.save(_, volley) { volley.thrower is :survey }

  code = router.query("throw") else return
  (couple, aim) = read_link_code(code)
    else return toasts.show("That link doesn't describe a throw.", kind: :warning)

  game.set_couple(couple)
  game.set_aim(aim)
  phone.uncover_throw()
  match read_ghost_code(aim, router.query("ghost")) {
    :absent => toasts.show("Someone has lined up this throw for you. Press Throw to see it.")
    :unreadable => toasts.show("That link's ghost couldn't be read.", kind: :warning)
    :at(ghost_aim) => {
      toasts.show("Someone has lined up this throw and its ghost for you. Press Throw to see them.")
      await ghost.pin_from_link(couple, ghost_aim)

      // Otherwise a reload would pin it again, whatever had been pinned or cleared since.
      router.replace("?throw={code}")
    }
  }
}

pub action copy_link() {
  skip if running

  address =
    "{window.location.origin}{window.location.pathname}?throw={link_code(game.couple, game.aim)}"
  (link, notice) = match ghost_code(game.aim, ghost.dot?.aim) {
    some(code) => ("{address}&ghost={code}", "Copied a link to this aim and its ghost.")
    none => (address, "Copied a link to this aim.")
  }

  if await Clipboard.write(link) {
    toasts.show(notice, kind: :success)
  } else {
    toasts.show(
      "This browser wouldn't copy the link, which is {link}",
      kind: :warning,
      duration: 0s,
    )
  }
}
