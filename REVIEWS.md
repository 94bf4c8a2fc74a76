# Reviews

## 2027-01-08, after Keep (741f6f7)
I tried the built page in Chromium 156, on a software GPU with most draws skipped, and in test tabs.
- **The album:** Keep through a reload, a crashed GPU process, a killed browser, a real storage quota and leaving in the middle of a write. Two tabs, one of them out of date or frozen. Ten kept, zooming while the film winds on, and 150 random steps.
- **Windows:** the album's layout in 29 sizes and with larger text, and photographs in windows from 1 by 1 to 9,000 by 200.
- **The storm's rules:** ten minutes each left alone, steered, circled and wildly stirred. At all 1,859 bolts the charges summed to zero, only grains on the branches changed, and the exact field was over 100.1. On the page, the total stayed 0 through a minute of stirring and eight replays.

I found no fault in the storm or the replay. Nothing ran on a real GPU, a phone, Safari or Firefox.

### Bugs, worst first
1. **Save does nothing while another photograph is being saved.**
   - Input: at 1280 by 800, finish Nos. 1 to 4, each with some light on it, and open No. 4. Press Save and then Earlier, four times over, at about a photograph a second.
   - Right: four files. Save is the only way to rescue a picture that says "Not stored. Save it before you leave."
   - Seen: only No. 4 was downloaded in two tries of three, and Nos. 4 and 2 in the other. Nothing says that a press was dropped. Save has a spinner under the later photographs, just as if it were saving them. One save took 4 to 7 seconds on this busy machine, so a faster one will drop fewer.
2. **While a second tab is frozen in the middle of storing, nothing is stored, and there's no note.**
   - Input: finish Nos. 1 and 2, and open a second tab. Press Keep on No. 1 there, and freeze that tab as its write begins (DevTools' `Page.setWebLifecycleState`). In the first tab, keep No. 2, watch for a minute and reload.
   - Right: the choice and each finished photograph are stored within three seconds, or else say "Not stored", as the ticket and README.md promise.
   - Seen: the album showed "No. 2 · 0 flashes · kept" and the finished Nos. 3 to 6, with no note on any. After the reload, No. 2 wasn't kept and Nos. 3 to 6 were gone. It happened in both tries, but the freeze has to be timed: 25 at other moments did no harm. I didn't see a browser freeze a tab then by itself.
3. **Keep is lost if it's pressed just after a bolt, and the tab is hidden at once.**
   - Input: on `/?seed=3`, open the album, and press Keep as soon as it shows "No. 1 · 1 flash". Hide the tab 0.1 seconds later, wait ten seconds and reload.
   - Right: No. 1 comes back kept, since the ticket has a choice stored within three seconds. It does come back if Keep is pressed half a second after the flash.
   - Seen: nothing was stored, and the album had only a fresh No. 1. The photograph had never been shown as kept. It all has to happen within a quarter of a second of the bolt, so this will be rare.

### For the owner to decide
I saw each of these. All but the last two follow from limits that README.md gives.
- **Only ten can be kept,** though the ticket has no limit. With ten kept and an ordinary one open, a photograph is dropped the moment that it's finished: with No. 11 open, the album went from No. 11 to No. 13, and No. 12 could never be saved. Should kept ones count toward the twelve?
- **Two tabs can't both keep a new photograph of the same number.** Each kept its own No. 1, and the second got "Not stored", though storage had room. Tabs that open together give their photographs the same numbers.
- **A tab can show "kept" for a photograph that's no longer stored.** No. 1 was let go and later dropped in one tab. The other still showed it as kept, with no note, and lost it on reload.
- **On full storage, Keep is refused even for a photograph that's stored already.** The note appears, and it comes back as an ordinary one.
- **The album scrolls** in windows 300 pixels wide or less, and on a phone with the browser's text at 20 or 24 pixels. Its buttons could still be reached.
- **B is heard while the GPU is away,** and its blast goes off in the new eruption. On seed 3, Bolt 4 then had 497 grains in place of 580.
