import ./firm { sparse }
import ./helpers { expect_notes, explained }
import ./line_parts { Id, Kind }

test "a label counts after a written newline, return or tab" {
  expect_notes(
    each(
      `{"msg":"job 4417 [= nightly-export -> account Acme Corp] failed\nuser 902 [= Lee Chen] told"}`,
      `{"msg":"failed\r\njob 902"}`,
      `{"msg":"failed\tuser=902 [= Lee Chen]"}`,
      `C:\teams\6 [= Payments]`,
    ),
    sparse,
  )
}

// What a label can do. K is the label, and N is the ID.
const label_uses: List<Text> = [
  "K N",
  "K #N",
  "K=N",
  "K: N",
  "K id N",
  "K_id = N",
  "KId: N",
  "parent_K_id: N",
  "t.K_id = N",
  `K=\"N\"`,
  "Ks/N",
  "Ks N, N and N",
  "Ks=N denied 902",
  "Ks=[null, N]",
  "K_id in (N, N)",
  "K that failed was N",
  "K=bob denied N",
  "K 31 denied N",
  `K\nsaw N`,
]

test "a table's label does after a written escape all that it does after a space" (id: Id) {
  for escape in [`\n`, `\r`, `\t`, `\r\n`, `\n\t`, `\\n`] {
    for kind in Kind.all {
      for label in [copy kind.label, kind.label.upper_ascii()] {
        for pattern in label_uses {
          rest = pattern.replace("N", id.text).replace("K", label)
          expect explained("job 4417 failed{escape}{rest}", sparse)
            == explained("job 4417 failed{escape} {rest}", sparse)
              .replace("failed{escape} ", "failed{escape}")
        }
      }
    }
  }
}

test "it does so whatever comes before the escape" {
  before = each("", `"`, "error:", "plan B:", "done.", `caf\u00e9`, `C:\\logs\\a`, "GET /jobs")
  expect_notes(before + `\n` + each("user 902 [= Lee Chen]", "job 902"), sparse)
}

// These two differ by a first letter t.
const with_tracks = firm.plus(
  firm.sparse_changes
    + [("racks.csv", "id,name\n5,Rack five"), ("tracks.csv", "id,name\n5,Track five")]
)

test "an escape's letter isn't part of the label, but a folder's first letter is" {
  expect_notes(
    each(
      `failed\track 5 [= Rack five]`,
      `failed\ttrack 5 [= Track five]`,
      `C:\\logs\\a\nparent_job_id: 902`,
      `C:\tracks\5 [= Track five]`,
      `C:\\music\\tracks\\5 [= Track five]`,
      `C:\tracks/5 [= Track five]`,
      `music\tracks\5 [= Track five]`,
      `C:\nusers\17`,
    ),
    with_tracks,
  )
}

test "the end of a path is still no label, and nor is anything else after an escape" {
  start = each(
    `C:\teams`,
    `C:\jobs`,
    `C:\new_jobs`,
    `C:\\data\\test_user`,
    `logs\teams`,
    `x\bjob`,
    `x\nport`,
    `x\norder_id`,
  )
  expect_notes("{start} 902 [= account Acme Corp | user Lee Chen | service account ci-bot]", sparse)
}
