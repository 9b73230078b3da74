// A mockup of a dialog, wired for Tab and the arrow keys, and checked in each of its modes.
import ./board/board { Board }
import ./board/toolbar { Legend, Toolbar }
import ./panels/finding_list { FindingList }
import ./panels/mode_list { ModeList }
import ./panels/top_bar { TopBar }

view Page() {
  <div class="app">
    <TopBar/>
    <aside class="sidebar checks" aria-label="Checks"><ModeList/><FindingList/></aside>
    <main class="desk">
      <Toolbar/>
      <Board/>
      <Legend/>
    </main>
    <aside class="sidebar details" aria-label="Details"></aside>
  </div>
}
