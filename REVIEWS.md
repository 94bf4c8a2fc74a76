# Reviews

## 2027-01-08, after Keep (741f6f7)
I tried the built page in Chromium 156, on a software GPU with most draws skipped, and in test tabs.
- **The album:** Keep through a reload, a crashed GPU process, a killed browser, a real storage quota and leaving in the middle of a write. Two tabs, one of them out of date or frozen. Ten kept, zooming while the film winds on, and 150 random steps.
- **Windows:** the album's layout in 29 sizes and with larger text, and photographs in windows from 1 by 1 to 9,000 by 200.
- **The storm's rules:** ten minutes each left alone, steered, circled and wildly stirred. At all 1,859 bolts the charges summed to zero, only grains on the branches changed, and the exact field was over 100.1. On the page, the total stayed 0 through a minute of stirring and eight replays.

I found no fault in the storm or the replay. Nothing ran on a real GPU, a phone, Safari or Firefox.

### Bugs, worst first
1. **Save does nothing while another photograph is being saved.**
   - Input: at 1280 by 800, finish Nos. 1 to 4, each with some light on it, and open No. 4. Press Save and then Earlier, four times over, at about a photograph a second.
   - Right: four files. Save is the only way to rescue a picture that says "Not stored. Save it before you leave."
   - Seen: only No. 4 was downloaded in two tries of three, and Nos. 4 and 2 in the other. Nothing says that a press was dropped. Save has a spinner under the later photographs, just as if it were saving them. One save took 4 to 7 seconds on this busy machine, so a faster one will drop fewer.
2. **While a second tab is frozen in the middle of storing, nothing is stored, and there's no note.**
   - Input: finish Nos. 1 and 2, and open a second tab. Press Keep on No. 1 there, and freeze that tab as its write begins (DevTools' `Page.setWebLifecycleState`). In the first tab, keep No. 2, watch for a minute and reload.
   - Right: the choice and each finished photograph are stored within three seconds, or else say "Not stored", as the ticket and README.md promise.
   - Seen: the album showed "No. 2 · 0 flashes · kept" and the finished Nos. 3 to 6, with no note on any. After the reload, No. 2 wasn't kept and Nos. 3 to 6 were gone. It happened in both tries, but the freeze has to be timed: 25 at other moments did no harm. I didn't see a browser freeze a tab then by itself.
3. **Keep is lost if it's pressed just after a bolt, and the tab is hidden at once.**
   - Input: on `/?seed=3`, open the album, and press Keep as soon as it shows "No. 1 · 1 flash". Hide the tab 0.1 seconds later, wait ten seconds and reload.
   - Right: No. 1 comes back kept, since the ticket has a choice stored within three seconds. It does come back if Keep is pressed half a second after the flash.
   - Seen: nothing was stored, and the album had only a fresh No. 1. The photograph had never been shown as kept. It all has to happen within a quarter of a second of the bolt, so this will be rare.

### For the owner to decide
I saw each of these. All but the last two follow from limits that README.md gives.
- **Only ten can be kept,** though the ticket has no limit. With ten kept and an ordinary one open, a photograph is dropped the moment that it's finished: with No. 11 open, the album went from No. 11 to No. 13, and No. 12 could never be saved. Should kept ones count toward the twelve?
- **Two tabs can't both keep a new photograph of the same number.** Each kept its own No. 1, and the second got "Not stored", though storage had room. Tabs that open together give their photographs the same numbers.
- **A tab can show "kept" for a photograph that's no longer stored.** No. 1 was let go and later dropped in one tab. The other still showed it as kept, with no note, and lost it on reload.
- **On full storage, Keep is refused even for a photograph that's stored already.** The note appears, and it comes back as an ordinary one.
- **The album scrolls** in windows 300 pixels wide or less, and on a phone with the browser's text at 20 or 24 pixels. Its buttons could still be reached.
- **B is heard while the GPU is away,** and its blast goes off in the new eruption. On seed 3, Bolt 4 then had 497 grains in place of 580.

## 2027-01-08, a second look at the same code (8999059)
I looked where the review above didn't, in the built page in Chromium 156, on a software GPU with most draws skipped. I didn't try its bugs again.
- **Coming and going:** Back to an earlier visit, site data cleared during one, and odd seeds. With stand-ins, a browser that has no WebGPU, no sound or no storage, or whose GPU comes late.
- **Input:** the keys and the focus in the album and a replay, two mouse buttons at once, swipes, and a button or an arrow that's let go under the album or in a replay. Save and then Close or a crashed GPU, and Save picture and then leaving the replay.
- **Windows:** the storm's screen and the replay's in 54 sizes, with a touch screen, and the page in forced colors.
- **Long runs:** 40 minutes of the storm on the page, to Bolt 1,226 and No. 154, with no error and a script heap that stayed at about 15 to 20 MB. In a test, three hours left alone, and three minutes held at each of seven places, never went eight seconds without a bolt. Seed 3 gave the same Bolt 4 at five rates from 10 to 240 frames a second.
- **Thunder,** in the browser's own Web Audio: it pauses and resumes with a replay, and 50 claps of a fierce storm added up to no clipping. I didn't listen to it.

Nothing ran on a real GPU, a phone, Safari or Firefox.

### Bugs, worst first
1. **After the browser's Back button, finished photographs are missing from the album, and are then overwritten.**
   - Input: in one tab, open `/?seed=3` and finish No. 1. Go to `/?seed=7`, finish Nos. 2 to 4, keep No. 3 and wait three seconds. Press Back, watch until the film winds on, and reload.
   - Right: after Back, the album has Nos. 1 to 4, with No. 3 kept, and the new exposure is No. 5. README.md promises that of a later visit, and excuses only two open tabs. The ticket has a kept photograph stay in the album until it's let go.
   - Seen: Back brought the first visit back as it had been left, with only No. 1 and its own No. 2 exposing. Nos. 2 to 4 weren't in the album, not even the kept one. Thirteen seconds later the film wound on by itself, and the stored No. 2 was replaced, with no note. After the reload, "No. 2 · 1 flash" had become "No. 2 · 8 flashes", and saved as another picture. In another try, Nos. 2 and 3 were both lost that way.
   - The kept No. 3 did come back after the reload. But a No. 3 that was finished after Back said "Not stored", though storage had room, and was lost.
2. **In a small phone's window, the replay's controls cover other buttons, or the crater.**
   - Input: with a touch screen, open a replay at 568 by 240, and tap Replay to leave it. Then make the window 320 by 454. Those are about what a phone of 320 by 568 has left inside its browser's bars.
   - Right: the replay's ticket (12da272) says that on a phone, either way up, its controls work by touch, overlap nothing and leave the crater in view.
   - Seen: Save picture lies over Replay and Thunder, so a tap on either downloaded a picture, and the replay stayed open. They also overlap at 568 by 260 and 640 by 256, but not at 568 by 270 or 640 by 280. Upright, the player hides the crater and the foot of the bolt. It covers the crater at 320 by 480 and 412 by 430 too, but not at 320 by 568 or 360 by 560.

### For the owner to decide
- **If the page never hears a mouse button come up, the updraft stays held,** though the mouse then moves with no button down. A context menu that opens during a press, as at Control-click on a Mac, may do that. I left the release out by hand, since this browser shows no menus.
- **The page doesn't ask the browser to protect its storage,** and `navigator.storage.persisted()` is false. So a browser that's short of space may clear kept photographs too. I didn't see one do it, and README.md doesn't give that limit.
- **At 280 by 653,** the buttons overlap the hint, and the photograph clips the instruments' last digits. At 320 wide they're clear.
