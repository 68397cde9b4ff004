// A handle works on the disk that opened it, until it's closed there. Everywhere else, and ever
// after, it's refused and does no harm.
import rewind { Device, Full, Layout, View, ViewNotOpen }

// The disks are few and alike, so that their views are often of the same moments.
type Disk = Int where 0 <= it < 3

type Step = write(Disk) | open(Disk) | open_by_name(Disk) | close(Disk, u8)

// `open_on` is none once the view has been closed.
type Handle { view: View, open_on: Disk?, contents: List<u8> }

type Site { disks: List<Device>, handles: List<Handle> = [] }

fn Site.new() -> Site {
  var disks = List<Device>()
  for _ in 0..3 {
    var disk = Device.new(Layout { sectors: 1, spare: 4, sector_size: 2, recent: 0 })
    disk.add_bookmark("blank", 0)
    disks.push(take disk)
  }

  Site { disks }
}

fn Site.take_step(edit self, step: Step) {
  match step {
    :write(on) => @disks[on].write(0, [u8(on), u8.wrap(@disks[on].now + 1)]) catch Full(_) {}
    :open(on) => {
      view = @disks[on].open_view(@disks[on].now)
      @handles.push(Handle { view, open_on: on, contents: @disks[on].read(0) })
    }
    :open_by_name(on) => {
      view = @disks[on].open_bookmark("blank")
      @handles.push(Handle { view, open_on: on, contents: [0, 0] })
    }
    :close(on, pick) => if not @handles.is_empty() {
      edit handle = @handles[Int(pick) % @handles.size]
      if handle.open_on == on {
        @disks[on].close_view(handle.view)
        handle.open_on = none
      } else {
        expect @disks[on].close_view(handle.view) fails ViewNotOpen { moment: handle.view.moment }
      }
    }
  }
}

// Tries every handle that was ever given out on every disk.
fn Site.check(self) {
  for on, disk in @disks {
    open = @handles.filter(handle => handle.open_on == on)
    expect disk.open_views() == open.map(handle => handle.view)
    for Handle { view, open_on, contents } in @handles {
      var buffer = [u8(0); 2]
      if open_on == on {
        disk.read_view_into(view, 0, edit buffer)
        expect buffer[..] == contents and disk.read_view(view, 0) == contents
      } else {
        expect disk.read_view(view, 0) fails ViewNotOpen { moment: view.moment }
        expect disk.read_view_into(view, 0, edit buffer) fails ViewNotOpen { moment: view.moment }
      }
    }
  }
}

test "a handle works only on its own disk, and only while it's open" (steps: List<Step>) {
  var site = Site.new()
  for step in steps {
    site.take_step(step)
    site.check()
  }
}
