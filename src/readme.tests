// The examples in README.md.
import ./driver { down, terminal_after }
import ./wording
import ./worlds { app_of, report_rows }

const wheat: [u8] = embed "../examples/wheat.csv"
const plate: [u8] = embed "../examples/plate.csv"

test "README.md's keys give its summary" {
  terminal = terminal_after("\r{down}\r\r\r\r\r", app_of(wheat.utf8_lossy()))
  expect wording.closing_lines(terminal.screen.app) == [
    "No available marker can separate these: Eskdale, Fenwick.",
    "Result: SNP-1A = G",
    "Result: SNP-2B = C",
    "Result: SNP-3D = A",
    "Unavailable: SNP-7D",
    "Match: Eskdale",
    "Match: Fenwick",
    "Near miss: Goldcrest. It conflicts at SNP-3D (has G, sample has A).",
    "Near miss: Islay. It conflicts at SNP-2B (has T, sample has C).",
    "Near miss: Juniper. It conflicts at SNP-1A (has A, sample has G).",
    "Near miss: Kestrel. It conflicts at SNP-2B (has T, sample has C).",
    "Near miss: Old Red. It conflicts at SNP-1A (has A, sample has G). "
      + "It's blank at 1 tested marker.",
    "Near miss: Redshank. It conflicts at SNP-3D (has G, sample has A).",
  ]
}

test "README.md's report is what its files give" {
  expect report_rows(plate.utf8_lossy(), wheat.utf8_lossy()) == [
    "Lot 1,5,Dunlin,confirmed,,Dunlin,,",
    "Lot 2,4,Lapwing,possible,SNP-4A,Amber Ridge; Barrow; Lapwing,,",
    "Lot 3,5,Juniper,doubtful,SNP-3D,,,Juniper",
    "Lot 4,5,Barrow,contradicted,,Eskdale; Fenwick,,",
  ]
}

test "README.md's report at 40% is what its files give" {
  expect report_rows(plate.utf8_lossy(), wheat.utf8_lossy(), percent: 40) == [
    "Lot 1,5,Dunlin,confirmed,,Dunlin,,Kestrel; Old Red",
    "Lot 2,4,Lapwing,possible,SNP-4A,Amber Ridge; Barrow; Lapwing,,",
    "Lot 3,5,Juniper,doubtful,SNP-3D,,,Juniper; Amber Ridge; Barrow; Lapwing; Redshank",
    "Lot 4,5,Barrow,contradicted,,Eskdale; Fenwick,,Juniper",
  ]
}
