// What the page says by itself. Its other tests are in page_tests/.
import test_tabs { role }
import ./page_tests/viewer { Viewer }

test "a browser without WebGPU is told so" with test_tabs {
  expect Viewer().tab.texts(role(:alert)) == ["This page needs WebGPU."]
}
