// A disk that fails just one write, which is the second that has "unlucky" in it. If that's a new
// pipeline's name, it's the write of that pipeline's first result.
import system

// The count has a port of its own, since a shared type can't wait for the disk.
pub port UnluckyWrites {
  count_another() -> Int
}

pub shared type WriteCounter { pub count: Int = 0 }

pub WriteCounter is UnluckyWrites {
  fn count_another(edit self) -> Int {
    @count += 1
    @count
  }
}

pub data UnluckyDisk {}

pub UnluckyDisk is Disk {
  forward open,
    open_like,
    open_to_change,
    open_above,
    save_target,
    draft,
    draft_in_turn,
    draft_like,
    create_to_replace,
    publish,
    copy_range,
    read_at,
    read_at_yielding,
    sync,
    sync_yielding,
    resize,
    reserve,
    truncate_and_reopen,
    size,
    stat_file,
    lock,
    is_locked,
    sync_parent,
    unlink,
    keep_open,
    free_space,
    close,
    real_path

  fn write_at(self, file: system.OpenFile, at: Int, data: [u8]) -> Disk.write_at {
    if data.contains("unlucky") and UnluckyWrites.count_another() == 2 { return :failed(:other) }
    Disk.write_at(file, at, data)
  }
}
