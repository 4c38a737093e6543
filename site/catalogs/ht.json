{
  "deps/extra/data_table/data_table.Say.table_search: Search": "Chèche",
  "deps/extra/data_table/data_table.Say.table_filter: Filter by {column}": "Filtre pa {column}",
  "deps/extra/data_table/data_table.Say.table_filter_in_use: Filter by {column} ({count, number})": "Filtre pa {column} ({count, number})",
  "deps/extra/data_table/data_table.Say.table_yes: Yes": "Wi",
  "deps/extra/data_table/data_table.Say.table_no: No": "Non",
  "deps/extra/data_table/data_table.Say.table_number: {n, number}": "{n, number}",
  "deps/extra/data_table/data_table.Say.table_reset: Reset": "Rekòmanse",
  "deps/extra/data_table/data_table.Say.table_columns: Columns": "Kolòn",
  "deps/extra/data_table/data_table.Say.table_resize: Resize {column}": "Chanje lajè {column}",
  "deps/extra/data_table/data_table.Say.table_sort: Sort by": "Klase pa",
  "deps/extra/data_table/data_table.Say.table_unsorted: Default order": "Lòd nòmal",
  "deps/extra/data_table/data_table.Say.table_ascending: {column}, ascending": "{column}, an montan",
  "deps/extra/data_table/data_table.Say.table_descending: {column}, descending": "{column}, an desandan",
  "deps/extra/data_table/data_table.Say.table_sort_rank: {column}, sort {rank, number}": "{column}, klasman {rank, number}",
  "deps/extra/data_table/data_table.Say.table_blank: (blank)": "(vid)",
  "deps/extra/data_table/data_table.Say.table_loading: Loading…": "L ap chaje…",
  "deps/extra/data_table/data_table.Say.table_no_rows: Nothing here yet": "Poko gen anyen la a",
  "deps/extra/data_table/data_table.Say.table_no_matches: No results": "Pa gen rezilta",
  "deps/extra/data_table/data_table.Say.table_no_matches_hint: Try other words, or fewer filters.": "Eseye lòt mo, oswa mwens filt.",
  "deps/extra/data_table/data_table.Say.table_clear_filters: Clear filters": "Retire filt yo",
  "deps/extra/data_table/data_table.Say.table_select_row: Select {row}": "Chwazi {row}",
  "deps/extra/data_table/data_table.Say.table_select_page: Select all rows shown": "Chwazi tout liy ki parèt yo",
  "deps/extra/data_table/data_table.Say.table_select_all: Select all {total, number}": "Chwazi tout {total, number} yo",
  "deps/extra/data_table/data_table.Say.table_selected: {count, number} of {total, number} selected": "Ou chwazi {count, number} sou {total, number}",
  "deps/extra/data_table/data_table.Say.table_clear_selection: Clear selection": "Retire chwa yo",
  "deps/extra/data_table/data_table.Say.table_showing: {first, number}–{last, number} of {total, number}": "{first, number}–{last, number} sou {total, number}",
  "deps/extra/data_table/data_table.Say.table_page_size: Rows per page": "Liy pa paj",
  "deps/extra/data_table/pagination.Say.pagination_pages: Pages": "Paj yo",
  "deps/extra/data_table/pagination.Say.pagination_page: Page {page, number}": "Paj {page, number}",
  "deps/extra/data_table/pagination.Say.pagination_number: {page, number}": "{page, number}",
  "deps/extra/data_table/pagination.Say.pagination_previous: Previous page": "Paj anvan",
  "deps/extra/data_table/pagination.Say.pagination_next: Next page": "Paj apre",
  "deps/extra/zoomable/buttons.Say.zoom_in: Zoom in": "Agrandi",
  "deps/extra/zoomable/buttons.Say.zoom_out: Zoom out": "Redui",
  "deps/extra/zoomable/buttons.Say.zoom_fit: Show all": "Montre tout",
  "site/src/checklist.Say.progress: {count} of {total} answered": "Ou reponn {count} sou {total}",
  "site/src/confirm_screen.Say.due: {count, plural, one {# work is} other {# works are}} due to be confirmed.": "Li lè pou konfime {count} tablo.",
  "site/src/confirm_screen.Say.last_word: Last answer: {spot}, {date}": "Dènye repons: {spot}, {date}",
  "site/src/confirm_screen.Say.left_on: Left with you on {date}": "Yo kite l avè w {date}",
  "site/src/painting_screen.Say.left_on: Left there on {date}": "Li la depi {date}",
  "site/src/next_visit_screen.Say.paintings: {count, plural, one {# painting} other {# paintings}}": "{count} tablo",
  "site/src/next_visit_screen.Say.contradictions: {count, plural, one {# contradiction} other {# contradictions}}": "{count} kontradiksyon",
  "site/src/next_visit_screen.Say.missing: {count} missing": "{count} disparèt",
  "site/src/next_visit_screen.Say.dispute: The venue says “{venue}”, and a member says “{member}”.": "Etablisman an di “{venue}”, men yon manm di “{member}”.",
  "site/src/next_visit_screen.Say.vanished: The venue says that it's gone, but it was left there on {date}.": "Etablisman an di li pa la ankò, men yo te kite l la nan dat {date}.",
  "site/src/painting_screen.Say.last_seen: A member last saw it on {date}.": "Dènye fwa yon manm te wè l, se te {date}.",
  "site/src/painting_screen.Say.missing_since: Missing since {date}.": "Li disparèt depi {date}.",
  "site/src/people_screen.Say.manage: Manage {name}": "Jere {name}",
  "site/src/timeline.Say.recorded: recorded on {date}": "anrejistre {date}",
  "site/src/visit_screen.Say.heading: A visit to {venue}": "Yon vizit nan {venue}",
  "site/src/visit_screen.Say.venue_says: Venue says: {spot}": "Etablisman an di: {spot}",
  "site/src/visit_screen.Say.last_reported: Last reported missing on {date}. Only a sighting after that report clears the flag.": "Dènye fwa yo siyale l disparèt, se te {date}. Fòk yon manm wè l apre sa pou alèt la leve.",
  "site/src/words.Say.days: {count, plural, one {# day} other {# days}}": "{count} jou",
  "site/src/words.Say.days_unseen: {count, plural, =0 {Seen today} one {# day unseen} other {# days unseen}}": "{count, plural, =0 {Nou wè l jodi a} other {# jou san wè l}}",
  "document: Where My Paintings Hang": "Kote Tablo m Yo Kwoke",
  "text: Keep mine": "Kenbe pa m nan",
  "text: Use theirs": "Pran pa yo a",
  "text: This changed while you were editing.": "Sa a chanje pandan ou t ap modifye l.",
  "text: This isn't valid.": "Sa a pa valab.",
  "text: Enter a whole number.": "Mete yon nonm antye.",
  "text: Enter a date.": "Mete yon dat.",
  "text: Choose one of the options.": "Chwazi youn nan opsyon yo.",
  "text: Part of this form may not have loaded. Continue anyway?": "Yon pati nan fòm nan ka pa t chaje. Kontinye kanmenm?",
  "text: This form hasn't finished loading. Please try again.": "Fòm nan poko fin chaje. Tanpri eseye ankò.",
  "text: Done": "Fini",
  "text: {count} bytes": "{count} oktè",
  "text: Choose up to 1 file.": "Chwazi 1 fichye pou pi plis.",
  "text: Choose up to {count} files.": "Chwazi {count} fichye pou pi plis.",
  "text: {name} is too large. A file can be up to {size}.": "{name} twò gwo. Yon fichye pa ka depase {size}.",
  "text: {name} has changed, or can't be read. Please choose it again.": "{name} chanje, oswa nou pa ka li l. Tanpri chwazi l ankò.",
  "text: A file is still uploading, so it may not be included. Continue anyway?": "Gen yon fichye ki poko fin monte, li ka pa ladan l. Kontinye kanmenm?",
  "text: This page changed before you could answer “{text}”": "Paj la chanje anvan ou te ka reponn “{text}”",
  "text: Signing out. Please keep this page open while your changes are sent.": "N ap dekonekte w. Kite paj la louvri pandan n ap voye chanjman ou yo.",
  "text: You're signed out on this device. Waiting for the server.": "Ou dekonekte sou aparèy sa a. N ap tann sèvè a.",
  "text: There's nothing at this address.": "Pa gen anyen nan adrès sa a.",
  "text: That wasn't saved, because the server can't be reached. Please try again.": "Sa pa anrejistre, paske nou pa ka jwenn sèvè a. Tanpri eseye ankò.",
  "text: Something wasn't saved, because you were being signed in or out. Please try again.": "Gen yon bagay ki pa anrejistre, paske ou t ap konekte oswa dekonekte. Tanpri eseye ankò.",
  "text: {reason} An earlier try may have been saved, so please check.": "{reason} Sa ou te voye anvan an ka anrejistre deja. Tanpri verifye.",
  "text: Part of it may have been done, so please check.": "Yon pati ladan l ka fèt deja. Tanpri verifye.",
  "text: That wasn't saved, because this has changed since you opened it. Please check it and try again.": "Sa pa anrejistre, paske li chanje depi ou te louvri l la. Verifye l, epi eseye ankò.",
  "text: A change wasn't kept, because its item has been closed, replaced or removed.": "Gen yon chanjman ki pa rete, paske yo fèmen, ranplase oswa retire eleman an.",
  "text: Waiting for the server. Please keep this page open.": "N ap tann sèvè a. Tanpri kite paj la louvri.",
  "text: This page couldn't be brought up to date. It will keep trying.": "Paj la pa rive mete ajou. L ap kontinye eseye.",
  "text: It will keep trying.": "L ap kontinye eseye.",
  "text: That was saved, but this page couldn't be brought up to date. {reason}": "Sa anrejistre, men paj la pa rive mete ajou. {reason}",
  "text: A change made by the previous account may or may not have been saved.": "Nou pa konnen si yon chanjman lòt kont lan te fè anrejistre.",
  "text: Your last change may not have been saved before you left. Please check.": "Dènye chanjman ou an ka pa t anrejistre anvan ou ale. Tanpri verifye.",
  "text: Your last change wasn't saved before you left.": "Dènye chanjman ou an pa t anrejistre anvan ou ale.",
  "text: There have been too many tries. Please wait a while, and try again.": "Ou eseye twòp fwa. Tann yon ti moman, epi eseye ankò.",
  "text: Your earlier try was saved, so this one wasn't sent. Please check.": "Sa ou te voye anvan an anrejistre, kidonk nou pa voye sa a. Tanpri verifye.",
  "text: Your earlier try may have been saved, so this one wasn't sent. Please check, and try again if you still need to.": "Sa ou te voye anvan an ka anrejistre deja, kidonk nou pa voye sa a. Verifye, epi eseye ankò si sa nesesè.",
  "text: A file is still uploading. Please try again once it has finished.": "Gen yon fichye ki poko fin monte. Eseye ankò lè l fini.",
  "text: That didn't get through, and wasn't saved. Please try again.": "Sa pa pase, epi li pa anrejistre. Tanpri eseye ankò.",
  "text: This page is out of date. Please reload it.": "Paj sa a pa ajou. Tanpri rechaje l.",
  "text: That was saved, but this page is out of date. Please reload it.": "Sa anrejistre, men paj la pa ajou. Tanpri rechaje l.",
  "text: That was saved, but the server's reply was lost. Please reload the page.": "Sa anrejistre, men repons sèvè a pèdi. Tanpri rechaje paj la.",
  "text: The server isn't answering, so your change may not have been saved. This page will keep checking.": "Sèvè a pa reponn, chanjman ou an ka pa anrejistre. Paj la ap kontinye verifye.",
  "text: The change that this page was checking on was saved after all.": "Chanjman paj la t ap verifye a te byen anrejistre.",
  "text: That was the same as your earlier try, so it's been saved only once.": "Se menm bagay ou te voye anvan an, kidonk li anrejistre yon sèl fwa.",
  "text: The server refused to sign you out, so you may still be signed in.": "Sèvè a refize dekonekte w, ou ka toujou konekte.",
  "text: The server didn't answer. Please try again.": "Sèvè a pa reponn. Tanpri eseye ankò.",
  "text: You're signed in now. Please try again.": "Ou konekte kounye a. Tanpri eseye ankò.",
  "text: Dismiss": "Fèmen",
  "text: Enter the year in full.": "Mete tout chif ane a.",
  "text: That could be two numbers. Write {whole} or {decimal}.": "Sa ka vle di de nonm. Ekri {whole} oswa {decimal}.",
  "text: This changed to “{text}” while you were editing.": "Sa a vin tounen “{text}” pandan ou t ap modifye l.",
  "text: This page has changed, and your text may not have been saved. You had typed: “{text}”": "Paj la chanje, tèks ou a ka pa anrejistre. Ou te ekri: “{text}”",
  "text: This page changed as it loaded, so nothing was done. Please try again.": "Paj la chanje pandan l t ap chaje, anyen pa fèt. Tanpri eseye ankò.",
  "text: Some of what you typed was missed while the form was busy. Please check the form before you send it.": "Fòm nan te okipe, li pa pran tout sa ou ekri. Verifye l anvan ou voye l.",
  "text: The form was busy, so it didn't take what you typed: “{text}”": "Fòm nan te okipe, li pa pran sa ou ekri a: “{text}”",
  "text: The form was busy, so your last press didn't count.": "Fòm nan te okipe, dènye fwa ou peze a pa konte.",
  "text: This is required.": "Sa a obligatwa.",
  "text: That changed just as you pressed it, so nothing was done. Please check it and press again.": "Sa chanje pandan ou t ap peze l, anyen pa fèt. Verifye l, epi peze ankò.",
  "text: Some changes haven't been saved. Sign out anyway?": "Gen chanjman ki poko anrejistre. Dekonekte kanmenm?",
  "text: Please sign in.": "Tanpri konekte.",
  "text: The server refused that.": "Sèvè a refize sa.",
  "text: Something went wrong.": "Gen yon bagay ki pa mache.",
  "text: The server can't be reached. Please try again.": "Nou pa ka jwenn sèvè a. Tanpri eseye ankò.",
  "text: This may or may not have been saved. Please check.": "Nou pa konnen si sa anrejistre. Tanpri verifye.",
  "text: This page did not load fully.": "Paj la pa fin chaje.",
  "text: Reload": "Rechaje",
  "text: (what you haven't saved will be lost)": "(sa ou pa anrejistre ap pèdi)",
  "text: What you had typed here has been put back.": "Nou remete sa ou te ekri la a.",
  "text: Keep the medium to 80 characters.": "Teknik la pa ka depase 80 karaktè.",
  "text: Enter a whole amount, from 1 to a billion.": "Mete yon montan san santim, ant 1 ak yon milya.",
  "text: Keep the note to 500 characters.": "Nòt la pa ka depase 500 karaktè.",
  "text: Keep the size to 40 characters.": "Dimansyon an pa ka depase 40 karaktè.",
  "text: Enter a title of up to 120 characters.": "Mete yon tit ki pa depase 120 karaktè.",
  "text: A title can't have line breaks, tabs or other control characters.": "Yon tit pa ka gen chanjman liy, tabilasyon oswa lòt karaktè kontwòl.",
  "text: Enter a name of up to 100 characters.": "Mete yon non ki pa depase 100 karaktè.",
  "text: Keep the directions to 300 characters.": "Adrès la pa ka depase 300 karaktè.",
  "text: Keep the number to 30 characters.": "Nimewo a pa ka depase 30 karaktè.",
  "text: Enter a name of up to 80 characters.": "Mete yon non ki pa depase 80 karaktè.",
  "text: Your password has been changed.": "Modpas ou chanje.",
  "text: Current password": "Modpas ou genyen an",
  "text: New password": "Nouvo modpas",
  "text: Change password": "Chanje modpas",
  "text: Your name has been changed.": "Non ou chanje.",
  "text: Your name": "Non ou",
  "text: Change name": "Chanje non",
  "text: Your account": "Kont ou",
  "text: Go to the start": "Ale nan premye paj la",
  "text: Your answers haven't been saved. Leave anyway?": "Repons ou yo poko anrejistre. Ale kanmenm?",
  "text: The answers that you sent earlier were saved.": "Repons ou te voye anvan yo anrejistre.",
  "text: Note": "Nòt",
  "text: Add a note, if you like": "Ajoute yon nòt, si ou vle",
  "text: Thank you. The painters can see your answers now.": "Mèsi. Pent yo ka wè repons ou yo kounye a.",
  "text: Due": "Pou konfime",
  "text: Send the answers": "Voye repons yo",
  "text: These works were left with you. Once a month, please tell their painters where they are.": "Yo te kite tablo sa yo avè w. Yon fwa pa mwa, tanpri di pent yo ki kote yo ye.",
  "text: The cooperative has no works with you at the moment.": "Koperativ la pa gen tablo lakay ou kounye a.",
  "text: Cancel": "Anile",
  "text: Save": "Anrejistre",
  "text: My paintings": "Tablo m yo",
  "text: Next visit": "Pwochen vizit",
  "text: Venues": "Etablisman",
  "text: All paintings": "Tout tablo",
  "text: People": "Moun",
  "text: Where My Paintings Hang": "Kote Tablo m Yo Kwoke",
  "text: Sign out": "Dekonekte",
  "text: Account menu": "Meni kont lan",
  "text: Sign in again": "Konekte ankò",
  "text: Where did you leave it?": "Ki kote ou kite l?",
  "text: Venue": "Etablisman",
  "text: Not listed? Add the venue first.": "Li pa nan lis la? Ajoute etablisman an anvan.",
  "text: Day you left it": "Jou ou te kite l la",
  "text: Note for members (optional)": "Nòt pou manm yo (si ou vle)",
  "text: It's back with me": "Li tounen nan men m",
  "text: It was sold": "Li vann",
  "text: I've given it up as lost": "Mwen konsidere l pèdi",
  "text: It's accounted for, and stays at the venue": "Sa regle, l ap rete nan etablisman an",
  "text: What has become of it?": "Sa l vin tounen?",
  "text: At venues": "Nan etablisman",
  "text: Missing": "Disparèt",
  "text: Contradictions": "Kontradiksyon",
  "text: Longest unseen": "Pi lontan san wè",
  "text: Where each one is, and when a member last saw it.": "Ki kote yo chak ye, ak dènye fwa yon manm te wè yo.",
  "text: Add a painting": "Ajoute yon tablo",
  "text: Add your first painting, and then say where you've left it.": "Ajoute premye tablo ou, epi di ki kote ou kite l.",
  "text: With me": "Nan men m",
  "text: Sold or lost": "Vann oswa pèdi",
  "text: Where to go next": "Ki kote pou n ale",
  "text: Venues with a contradiction come first. Then it's by the total days that their paintings have gone without a member seeing them.": "Etablisman ki gen kontradiksyon pase anvan. Apre sa, se selon total jou tablo yo fè san yon manm pa wè yo.",
  "text: No paintings are at a venue, so there's nowhere to visit.": "Pa gen tablo nan okenn etablisman, kidonk pa gen kote pou vizite.",
  "text: Each piece of a bar is one painting's days. A venue's confirmation never shortens it.": "Chak moso nan yon ba se jou yon tablo. Konfimasyon yon etablisman pa janm fè l pi kout.",
  "text: Total days unseen": "Total jou san wè",
  "text: Record a visit": "Note yon vizit",
  "text: Delete this painting?": "Efase tablo sa a?",
  "text: Delete it": "Efase l",
  "text: Delete": "Efase",
  "text: New painting": "Nouvo tablo",
  "text: Title": "Tit",
  "text: Medium": "Teknik",
  "text: Oil on canvas": "Lwil sou twal",
  "text: Size": "Dimansyon",
  "text: Asking price": "Pri ou mande",
  "text: Currency": "Lajan",
  "text: Gourdes": "Goud",
  "text: US dollars": "Dola ameriken",
  "text: Edit this painting": "Modifye tablo sa a",
  "text: It stays flagged until a member finds it, or its painter closes the matter.": "Alèt la ap rete jiskaske yon manm jwenn li, oswa pent lan fèmen dosye a.",
  "text: It was left there, but the venue says that it's gone. That moves the venue up for a visit.": "Yo te kite l la, men etablisman an di li pa la ankò. Sa fè etablisman an monte nan lis vizit la.",
  "text: These accounts contradict each other, which moves the venue up for a visit.": "De vèsyon sa yo pa dakò, sa fè etablisman an monte nan lis vizit la.",
  "text: It isn't at a venue, so no days are being counted.": "Li pa nan yon etablisman, kidonk nou p ap konte jou.",
  "text: History": "Istorik",
  "text: Edit": "Modifye",
  "text: Close the matter": "Fèmen dosye a",
  "text: Change its status": "Chanje sitiyasyon l",
  "text: Leave it at a venue": "Kite l nan yon etablisman",
  "text: Painter": "Pent",
  "text: Where": "Ki kote",
  "text: Member's visit": "Vizit yon manm",
  "text: Venue says": "Kontak la di",
  "text: Days unseen": "Jou san wè",
  "text: Every member's works, starting with any that are missing.": "Tablo tout manm yo, ak sa ki disparèt yo an premye.",
  "text: Nobody has added a painting yet.": "Pèsonn poko ajoute tablo.",
  "text: New invitation": "Nouvo envitasyon",
  "text: Their name": "Non li",
  "text: Their email": "Imèl li",
  "text: Send the invitation": "Voye envitasyon an",
  "text: Their role": "Wòl li",
  "text: Their venue": "Etablisman li",
  "text: A coordinator can demote or disable any other, including you.": "Yon kowòdonatè ka retire wòl nenpòt lòt oswa dezaktive l, menm ou menm.",
  "text: The cooperative's members, and the contacts who speak for each venue.": "Manm koperativ la, ak kontak ki pale pou chak etablisman.",
  "text: Invite someone": "Envite yon moun",
  "text: Change role": "Chanje wòl",
  "text: Enable": "Aktive",
  "text: Disable": "Dezaktive",
  "text: Withdraw the invitation": "Anile envitasyon an",
  "text: Disabled": "Dezaktive",
  "text: Invited": "Envite",
  "text: Active": "Aktif",
  "text: Name": "Non",
  "text: Email": "Imèl",
  "text: Role": "Wòl",
  "text: Account": "Kont",
  "text: Actions": "Aksyon",
  "text: Change the photo": "Chanje foto a",
  "text: Add a photo, so that others can recognize it": "Mete yon foto, pou lòt moun ka rekonèt li",
  "text: That file isn't a picture.": "Fichye sa a se pa yon foto.",
  "text: Forgot your password?": "Ou bliye modpas ou?",
  "text: Send a link": "Voye yon lyen",
  "text: If that address has an account, a link is on its way. We send at most one every ten minutes. If your invitation has expired, ask to be invited again.": "Si adrès sa a gen yon kont, yon lyen nan wout. Nou voye youn chak dis minit pou pi plis. Si envitasyon ou ekspire, mande yon lòt.",
  "text: Back": "Tounen",
  "text: Choose a password": "Chwazi yon modpas",
  "text: Your password has been set.": "Modpas ou anrejistre.",
  "text: Sign in with it": "Konekte avè l",
  "text: Password": "Modpas",
  "text: Set password": "Anrejistre modpas la",
  "text: Get a new link": "Mande yon lòt lyen",
  "text: Your session has ended.": "Sesyon ou fini.",
  "text: Continue as a visitor": "Kontinye kòm vizitè",
  "text: Sign in": "Konekte",
  "text: New here? Ask the cooperative's coordinator for an invitation.": "Se premye fwa ou? Mande kowòdonatè koperativ la yon envitasyon.",
  "text: Left for sale": "Depoze pou vann",
  "text: Seen on the wall": "Nou wè l sou mi an",
  "text: Seen in storage": "Nou wè l nan depo",
  "text: Looked for, and not found": "Nou chèche l, nou pa jwenn li",
  "text: Said to be on the wall": "Yo di li sou mi an",
  "text: Said to be in storage": "Yo di li nan depo",
  "text: Said to be gone": "Yo di li pa la ankò",
  "text: Back with its painter": "Li tounen nan men pent lan",
  "text: Sold": "Vann",
  "text: Given up as lost": "Konsidere kòm pèdi",
  "text: Accounted for by its painter": "Pent lan di sa regle",
  "text: Choose a venue": "Chwazi yon etablisman",
  "text: New venue": "Nouvo etablisman",
  "text: Edit this venue": "Modifye etablisman sa a",
  "text: Kind of place": "Ki kalite kote",
  "text: Town or district": "Vil oswa katye",
  "text: Address or directions": "Adrès oswa kijan pou rive",
  "text: Phone": "Telefòn",
  "text: There are no paintings here at the moment.": "Pa gen tablo la a kounye a.",
  "text: No contact yet. A coordinator can invite one.": "Poko gen kontak. Yon kowòdonatè ka envite youn.",
  "text: Paintings": "Tablo",
  "text: Kind": "Kalite",
  "text: Town": "Vil",
  "text: Confirmations due": "Pou konfime",
  "text: The hotels, restaurants and shops that show our work.": "Otèl, restoran ak boutik ki ekspoze travay nou.",
  "text: Add a venue": "Ajoute yon etablisman",
  "text: There are no venues yet.": "Poko gen etablisman.",
  "text: Mark only what you saw with your own eyes. Skip any work that you couldn't check.": "Make sèlman sa ou wè ak de je w. Sote tablo ou pa t ka verifye yo.",
  "text: Your visit has been recorded.": "Vizit ou anrejistre.",
  "text: Day of your visit": "Jou vizit la",
  "text: Save the visit": "Anrejistre vizit la",
  "text: What the venue says, what we saw for ourselves, and where to go next.": "Sa etablisman an di, sa nou wè ak je nou, ak ki kote pou n ale.",
  "text: Venue contact": "Kontak etablisman",
  "text: Member": "Manm",
  "text: Coordinator": "Kowòdonatè",
  "text: Hotel": "Otèl",
  "text: Restaurant": "Restoran",
  "text: Shop": "Boutik",
  "text: Other": "Lòt",
  "text: On the wall": "Sou mi an",
  "text: In storage": "Nan depo",
  "text: Gone": "Pa la ankò",
  "text: With its painter": "Nan men pent lan",
  "text: Lost": "Pèdi",
  "text: Not found": "Pa jwenn li",
  "text: None yet": "Poko genyen",
  "text: Nothing yet": "Poko gen anyen",
  "text: Contradiction": "Kontradiksyon",
  "text: Try again": "Eseye ankò",
  "text: Remove": "Retire",
  "text: OK": "Dakò",
  "text: Notifications": "Notifikasyon",
  "text: This browser is too old for this page, so parts of it may not work.": "Navigatè sa a twò ansyen pou paj la, gen pati ki ka pa mache.",
  "text: A member saw this work at {venue} on {day}. Choose that day or a later one.": "Yon manm te wè tablo sa a nan {venue} nan dat {day}. Chwazi jou sa a oswa yon jou apre.",
  "text: A password has to be 1 to 4,096 bytes.": "Yon modpas dwe gen ant 1 ak 4 096 oktè.",
  "text: A service that this site needs isn't available. Please try again.": "Yon sèvis sit la bezwen pa disponib. Tanpri eseye ankò.",
  "text: A work that has a history stays on record.": "Yon tablo ki gen istorik rete nan rejis la.",
  "text: Choose a venue.": "Chwazi yon etablisman.",
  "text: Choose the venue that they speak for.": "Chwazi etablisman moun sa a reprezante a.",
  "text: Give just one answer for each work.": "Bay yon sèl repons pou chak tablo.",
  "text: One of those works is no longer at this venue. Check the list, and try again.": "Youn nan tablo sa yo pa nan etablisman an ankò. Verifye lis la, epi eseye ankò.",
  "text: One of those works was taken away, and has been left here again. Check the list, and try again.": "Yo te pran youn nan tablo sa yo, epi yo kite l isit la ankò. Verifye lis la, epi eseye ankò.",
  "text: Some of those answers had already been saved. Check the list, and try again.": "Gen nan repons sa yo ki te deja anrejistre. Verifye lis la, epi eseye ankò.",
  "text: Only its painter can do that.": "Se pent lan sèlman ki ka fè sa.",
  "text: Say where at least one work is.": "Di ki kote omwen yon tablo ye.",
  "text: Sign in again first.": "Konekte ankò anvan.",
  "text: That account has been disabled.": "Kont sa a dezaktive.",
  "text: That account has been removed.": "Yo retire kont sa a.",
  "text: That account needs a code to sign in, and this page can't take one.": "Kont sa a bezwen yon kòd pou konekte, men paj sa a pa ka pran l.",
  "text: That day hasn't come yet.": "Jou sa a poko rive.",
  "text: That didn't go through, because this has changed since you saw it. Please check it and try again.": "Sa pa pase, paske gen chanjman depi ou te wè l la. Verifye l, epi eseye ankò.",
  "text: That doesn't fit where this work is now.": "Sa pa mache ak kote tablo a ye kounye a.",
  "text: That email address already has an account. If it's yours, sign in.": "Imèl sa a gen yon kont deja. Si se pa w, konekte.",
  "text: That isn't a valid email address.": "Imèl sa a pa valab.",
  "text: That isn't a valid name or email address.": "Non oswa imèl sa a pa valab.",
  "text: That isn't your current password.": "Se pa modpas ou genyen an sa.",
  "text: That isn't your password.": "Se pa modpas ou sa.",
  "text: That name or email address already has an account.": "Non oswa imèl sa a gen yon kont deja.",
  "text: That name or email address already has an account. If it's yours, sign in.": "Non oswa imèl sa a gen yon kont deja. Si se pa w, konekte.",
  "text: That password is too common.": "Twòp moun sèvi ak modpas sa a.",
  "text: That town already has a venue with this name.": "Vil sa a gen yon etablisman ki rele konsa deja.",
  "text: That's only for a venue's contact.": "Sa se pou kontak yon etablisman sèlman.",
  "text: That's only for members of the cooperative.": "Sa se pou manm koperativ la sèlman.",
  "text: That's too long ago. Check the year.": "Dat sa a twò lwen. Verifye ane a.",
  "text: The password is too long. It can be at most {count} bytes.": "Modpas la twò long. Li pa ka depase {count} oktè.",
  "text: The password is too long. It can have at most {count} characters.": "Modpas la twò long. Li pa ka depase {count} karaktè.",
  "text: The password is too short. It needs at least {count} characters.": "Modpas la twò kout. Li bezwen omwen {count} karaktè.",
  "text: There have been too many attempts. Try again later.": "Ou eseye twòp fwa. Eseye ankò pita.",
  "text: There's no such painting.": "Tablo sa a pa egziste.",
  "text: There's no such venue.": "Etablisman sa a pa egziste.",
  "text: They have paintings here, so they can't become a venue's contact.": "Moun sa a gen tablo isit la, li pa ka vin kontak yon etablisman.",
  "text: This link has been used or has expired.": "Lyen sa a sèvi deja, oswa li ekspire.",
  "text: This site can't send email yet.": "Sit sa a poko ka voye imèl.",
  "text: This site has no room to save that. Please try again later.": "Sit la pa gen plas pou anrejistre sa. Tanpri eseye pita.",
  "text: This work isn't with you. Mark it as back with you first.": "Tablo sa a pa nan men w. Make li tounen nan men w anvan.",
  "text: Those details don't match an account.": "Enfòmasyon sa yo pa koresponn ak okenn kont.",
  "text: You don't have enough storage left for that.": "Ou pa gen ase espas ki rete pou sa.",
  "text: You sign in with your organization's account, so you can't add another way to sign in.": "Ou konekte ak kont òganizasyon ou, ou pa ka ajoute yon lòt fason pou konekte.",
  "text: “{title}” hadn't been left here by that day.": "“{title}” pa t ko la jou sa a.",
  "site/src/words.Say.sold_for: Sold for {price}": "Vann pou {price}",
  "site/src/timeline.Say.said_sold: Said to be sold for {price}": "Yo di li vann pou {price}",
  "text: Only a venue can report a sale.": "Se yon etablisman sèlman ki ka siyale yon vant.",
  "text: Reported sold": "Yo di li vann",
  "text: Reported sales": "Vant yo siyale",
  "site/src/next_visit_screen.Say.reported_sold: {count} reported sold": "{count} yo di ki vann",
  "site/src/painting_screen.Say.reported_sold: Reported sold for {price}. Flagged since {date}.": "Yo di li vann pou {price}. Gen yon alèt depi {date}.",
  "site/src/visit_screen.Say.last_flagged: Last flagged on {date}. Only a sighting after that report clears the flag.": "Dènye alèt la te bay {date}. Fòk yon manm wè l apre sa pou alèt la leve.",
  "text: Sale price": "Pri li vann",
  "text: Commission (%)": "Komisyon (%)",
  "site/src/venue_screen.Say.commission: Commission: {percent}%": "Komisyon: {percent}%",
  "text: Enter a whole percentage, from 0 to 99.": "Mete yon pousantaj san vigil, ant 0 ak 99.",
  "text: A sale at a venue needs a price, a currency and a commission.": "Pou yon vant nan yon etablisman, fòk ou mete pri a, ki lajan, ak komisyon an.",
  "site/src/sale_summary.Say.sold_on: Sold on {date}": "Li vann {date}",
  "site/src/words.Say.commission: {sum} ({percent}%)": "{sum} ({percent}%)",
  "site/src/timeline.Say.terms: {price}, with {percent}% commission": "{price}, ak {percent}% komisyon",
  "text: Commission": "Komisyon",
  "text: Painter's share": "Pa pent lan",
  "text: Still owed": "Rès pou peye",
  "site/src/words.Say.payment: Payment of {sum}": "Peman {sum}",
  "site/src/words.Say.write_off: Write-off of {sum}": "Dèt {sum} efase",
  "site/src/timeline.Say.taken_back: Taken back: {credit}": "Retire: {credit}",
  "text: Paid": "Peye",
  "text: Written off": "Dèt efase",
  "text: Already paid": "Yo deja peye m",
  "text: A payment for this sale stands. Take it back first.": "Gen yon peman ki anrejistre pou vant sa a. Retire l anvan.",
  "text: That has already been taken back.": "Ou retire sa deja.",
  "text: That's more than is still owed.": "Sa plis pase rès pou peye a.",
  "text: Nothing is owed for this work.": "Yo pa dwe anyen pou tablo sa a.",
  "site/src/money_forms.Say.owed: Still owed: {sum}": "Rès pou peye: {sum}",
  "text: Record a payment": "Note yon peman",
  "text: Write off the rest": "Efase rès dèt la",
  "text: Take back": "Retire sa",
  "text: Amount paid": "Montan yo peye",
  "text: Write off all that's still owed?": "Efase tout rès dèt la?",
  "text: Take this back? Its amount will be owed again.": "Retire sa? Y ap dwe montan sa a ankò.",
  "text: Unpaid sales": "Vant ki poko peye",
  "text: Day of sale": "Jou vant lan",
  "text: Waiting": "Ap tann",
  "text: Total owed": "Total pou peye",
  "text: Venues that owe, but have no paintings": "Etablisman ki dwe, men ki pa gen tablo",
  "text: Correct the sale": "Korije vant lan",
  "text: Sale corrected": "Vant lan korije",
  "text: This work has no sale to correct.": "Tablo sa a pa gen vant pou korije.",
  "text: Change the price, the currency or the commission.": "Chanje pri a, lajan an oswa komisyon an.",
  "text: To change the currency, first take back what's been paid or written off.": "Pou chanje lajan an, retire peman yo ak dèt ou efase yo anvan.",
  "text: Your share would be less than what's been paid or written off. Take some of that back first.": "Pa ou a t ap pi piti pase sa ki deja peye oswa efase. Retire youn nan montan sa yo anvan."
}
