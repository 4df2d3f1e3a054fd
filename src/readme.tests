// The examples in README.md.
import ./worlds { report_rows }

const wheat: [u8] = embed "../examples/wheat.csv"
const plate: [u8] = embed "../examples/plate.csv"

test "README.md's report is what its files give" {
  expect report_rows(plate.utf8_lossy(), wheat.utf8_lossy()) == [
    "Lot 1,5,Dunlin,confirmed,,Dunlin,,",
    "Lot 2,4,Lapwing,possible,SNP-4A,Amber Ridge; Barrow; Lapwing,,",
    "Lot 3,5,Juniper,doubtful,SNP-3D,,,Juniper",
    "Lot 4,5,Barrow,contradicted,,Eskdale; Fenwick,,",
  ]
}

test "README.md's report at 40% is what its files give" {
  expect report_rows(plate.utf8_lossy(), wheat.utf8_lossy(), percent: 40) == [
    "Lot 1,5,Dunlin,confirmed,,Dunlin,,Kestrel; Old Red",
    "Lot 2,4,Lapwing,possible,SNP-4A,Amber Ridge; Barrow; Lapwing,,",
    "Lot 3,5,Juniper,doubtful,SNP-3D,,,Juniper; Amber Ridge; Barrow; Lapwing; Redshank",
    "Lot 4,5,Barrow,contradicted,,Eskdale; Fenwick,,Juniper",
  ]
}
