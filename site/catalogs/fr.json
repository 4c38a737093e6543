{
  "deps/extra/data_table/data_table.Say.table_search: Search": "Rechercher",
  "deps/extra/data_table/data_table.Say.table_filter: Filter by {column}": "Filtrer par {column}",
  "deps/extra/data_table/data_table.Say.table_filter_in_use: Filter by {column} ({count, number})": "Filtrer par {column} ({count, number})",
  "deps/extra/data_table/data_table.Say.table_yes: Yes": "Oui",
  "deps/extra/data_table/data_table.Say.table_no: No": "Non",
  "deps/extra/data_table/data_table.Say.table_number: {n, number}": "{n, number}",
  "deps/extra/data_table/data_table.Say.table_reset: Reset": "Réinitialiser",
  "deps/extra/data_table/data_table.Say.table_columns: Columns": "Colonnes",
  "deps/extra/data_table/data_table.Say.table_resize: Resize {column}": "Redimensionner {column}",
  "deps/extra/data_table/data_table.Say.table_sort: Sort by": "Trier par",
  "deps/extra/data_table/data_table.Say.table_unsorted: Default order": "Ordre par défaut",
  "deps/extra/data_table/data_table.Say.table_ascending: {column}, ascending": "{column}, croissant",
  "deps/extra/data_table/data_table.Say.table_descending: {column}, descending": "{column}, décroissant",
  "deps/extra/data_table/data_table.Say.table_sort_rank: {column}, sort {rank, number}": "{column}, tri {rank, number}",
  "deps/extra/data_table/data_table.Say.table_blank: (blank)": "(vide)",
  "deps/extra/data_table/data_table.Say.table_loading: Loading…": "Chargement…",
  "deps/extra/data_table/data_table.Say.table_no_rows: Nothing here yet": "Rien pour le moment",
  "deps/extra/data_table/data_table.Say.table_no_matches: No results": "Aucun résultat",
  "deps/extra/data_table/data_table.Say.table_no_matches_hint: Try other words, or fewer filters.": "Essayez d’autres mots, ou moins de filtres.",
  "deps/extra/data_table/data_table.Say.table_clear_filters: Clear filters": "Effacer les filtres",
  "deps/extra/data_table/data_table.Say.table_select_row: Select {row}": "Sélectionner {row}",
  "deps/extra/data_table/data_table.Say.table_select_page: Select all rows shown": "Sélectionner les lignes affichées",
  "deps/extra/data_table/data_table.Say.table_select_all: Select all {total, number}": "Tout sélectionner ({total, number})",
  "deps/extra/data_table/data_table.Say.table_selected: {count, number} of {total, number} selected": "Sélection : {count, number} sur {total, number}",
  "deps/extra/data_table/data_table.Say.table_clear_selection: Clear selection": "Effacer la sélection",
  "deps/extra/data_table/data_table.Say.table_showing: {first, number}–{last, number} of {total, number}": "{first, number}–{last, number} sur {total, number}",
  "deps/extra/data_table/data_table.Say.table_page_size: Rows per page": "Lignes par page",
  "deps/extra/data_table/pagination.Say.pagination_pages: Pages": "Pages",
  "deps/extra/data_table/pagination.Say.pagination_page: Page {page, number}": "Page {page, number}",
  "deps/extra/data_table/pagination.Say.pagination_number: {page, number}": "{page, number}",
  "deps/extra/data_table/pagination.Say.pagination_previous: Previous page": "Page précédente",
  "deps/extra/data_table/pagination.Say.pagination_next: Next page": "Page suivante",
  "deps/extra/zoomable/buttons.Say.zoom_in: Zoom in": "Agrandir",
  "deps/extra/zoomable/buttons.Say.zoom_out: Zoom out": "Réduire",
  "deps/extra/zoomable/buttons.Say.zoom_fit: Show all": "Tout afficher",
  "site/src/checklist.Say.progress: {count} of {total} answered": "Réponses : {count} sur {total}",
  "site/src/confirm_screen.Say.due: {count, plural, one {# work is} other {# works are}} due to be confirmed.": "{count, plural, one {# œuvre est} other {# œuvres sont}} à confirmer.",
  "site/src/confirm_screen.Say.last_word: Last answer: {spot}, {date}": "Dernière réponse : {spot}, {date}",
  "site/src/confirm_screen.Say.left_on: Left with you on {date}": "Déposé chez vous le {date}",
  "site/src/painting_screen.Say.left_on: Left there on {date}": "Déposé le {date}",
  "site/src/next_visit_screen.Say.paintings: {count, plural, one {# painting} other {# paintings}}": "{count, plural, one {# tableau} other {# tableaux}}",
  "site/src/next_visit_screen.Say.contradictions: {count, plural, one {# contradiction} other {# contradictions}}": "{count, plural, one {# contradiction} other {# contradictions}}",
  "site/src/next_visit_screen.Say.missing: {count} missing": "{count, plural, one {# manquant} other {# manquants}}",
  "site/src/next_visit_screen.Say.dispute: The venue says “{venue}”, and a member says “{member}”.": "Le lieu dit « {venue} », et un membre dit « {member} ».",
  "site/src/next_visit_screen.Say.vanished: The venue says that it's gone, but it was left there on {date}.": "Le lieu dit qu’il est parti, mais il y a été déposé le {date}.",
  "site/src/painting_screen.Say.last_seen: A member last saw it on {date}.": "Un membre l’a vu pour la dernière fois le {date}.",
  "site/src/painting_screen.Say.missing_since: Missing since {date}.": "Manquant depuis le {date}.",
  "site/src/people_screen.Say.manage: Manage {name}": "Gérer {name}",
  "site/src/timeline.Say.recorded: recorded on {date}": "enregistré le {date}",
  "site/src/visit_screen.Say.heading: A visit to {venue}": "Visite : {venue}",
  "site/src/visit_screen.Say.venue_says: Venue says: {spot}": "Selon le lieu : {spot}",
  "site/src/visit_screen.Say.last_reported: Last reported missing on {date}. Only a sighting after that report clears the flag.": "Dernier signalement le {date}. L’alerte n’est levée que s’il a été vu depuis.",
  "site/src/words.Say.days: {count, plural, one {# day} other {# days}}": "{count, plural, one {# jour} other {# jours}}",
  "site/src/words.Say.days_unseen: {count, plural, =0 {Seen today} one {# day unseen} other {# days unseen}}": "{count, plural, =0 {Vu aujourd’hui} one {Pas vu depuis # jour} other {Pas vu depuis # jours}}",
  "document: Where My Paintings Hang": "Où sont mes tableaux",
  "text: Keep mine": "Garder ma version",
  "text: Use theirs": "Prendre la leur",
  "text: This changed while you were editing.": "Ceci a changé pendant votre modification.",
  "text: This isn't valid.": "Ceci n’est pas valide.",
  "text: Enter a whole number.": "Saisissez un nombre entier.",
  "text: Enter a date.": "Saisissez une date.",
  "text: Choose one of the options.": "Choisissez une des options.",
  "text: Part of this form may not have loaded. Continue anyway?": "Ce formulaire est peut-être incomplet. Continuer quand même ?",
  "text: This form hasn't finished loading. Please try again.": "Ce formulaire n’a pas fini de charger. Veuillez réessayer.",
  "text: Done": "Terminé",
  "text: {count} bytes": "{count} octets",
  "text: Choose up to 1 file.": "Choisissez au plus 1 fichier.",
  "text: Choose up to {count} files.": "Choisissez au plus {count} fichiers.",
  "text: {name} is too large. A file can be up to {size}.": "{name} est trop volumineux. La limite est de {size}.",
  "text: {name} has changed, or can't be read. Please choose it again.": "{name} a changé ou est illisible. Veuillez le choisir à nouveau.",
  "text: A file is still uploading, so it may not be included. Continue anyway?": "Un fichier en cours d’envoi risque de manquer. Continuer quand même ?",
  "text: This page changed before you could answer “{text}”": "La page a changé avant votre réponse à « {text} »",
  "text: Signing out. Please keep this page open while your changes are sent.": "Déconnexion. Gardez cette page ouverte pendant l’envoi de vos modifications.",
  "text: You're signed out on this device. Waiting for the server.": "La session est fermée sur cet appareil. En attente du serveur.",
  "text: There's nothing at this address.": "Il n’y a rien à cette adresse.",
  "text: That wasn't saved, because the server can't be reached. Please try again.": "Rien n’a été enregistré, car le serveur est injoignable. Veuillez réessayer.",
  "text: Something wasn't saved, because you were being signed in or out. Please try again.": "Un élément n’a pas été enregistré pendant la connexion ou la déconnexion. Veuillez réessayer.",
  "text: {reason} An earlier try may have been saved, so please check.": "{reason} Un essai précédent a peut-être été enregistré. Veuillez vérifier.",
  "text: Part of it may have been done, so please check.": "Une partie a peut-être été effectuée. Veuillez vérifier.",
  "text: That wasn't saved, because this has changed since you opened it. Please check it and try again.": "Rien n’a été enregistré, car ceci a changé depuis l’ouverture. Vérifiez, puis réessayez.",
  "text: A change wasn't kept, because its item has been closed, replaced or removed.": "Une modification a été perdue, car son élément a été fermé, remplacé ou supprimé.",
  "text: Waiting for the server. Please keep this page open.": "En attente du serveur. Gardez cette page ouverte.",
  "text: This page couldn't be brought up to date. It will keep trying.": "La page n’a pas pu être actualisée. Elle va réessayer.",
  "text: It will keep trying.": "Elle va réessayer.",
  "text: That was saved, but this page couldn't be brought up to date. {reason}": "C’est enregistré, mais la page n’a pas pu être actualisée. {reason}",
  "text: A change made by the previous account may or may not have been saved.": "Une modification du compte précédent n’a peut-être pas été enregistrée.",
  "text: Your last change may not have been saved before you left. Please check.": "Votre dernière modification n’a peut-être pas été enregistrée avant votre départ. Veuillez vérifier.",
  "text: Your last change wasn't saved before you left.": "Votre dernière modification n’a pas été enregistrée avant votre départ.",
  "text: There have been too many tries. Please wait a while, and try again.": "Il y a eu trop d’essais. Patientez un peu, puis réessayez.",
  "text: Your earlier try was saved, so this one wasn't sent. Please check.": "Votre essai précédent a été enregistré, donc celui-ci n’a pas été envoyé. Veuillez vérifier.",
  "text: Your earlier try may have been saved, so this one wasn't sent. Please check, and try again if you still need to.": "Votre essai précédent a peut-être été enregistré, donc celui-ci n’a pas été envoyé. Vérifiez, puis réessayez au besoin.",
  "text: A file is still uploading. Please try again once it has finished.": "Un fichier est en cours d’envoi. Réessayez ensuite.",
  "text: That didn't get through, and wasn't saved. Please try again.": "L’envoi a échoué et rien n’a été enregistré. Veuillez réessayer.",
  "text: This page is out of date. Please reload it.": "Cette page n’est plus à jour. Veuillez la recharger.",
  "text: That was saved, but this page is out of date. Please reload it.": "C’est enregistré, mais cette page n’est plus à jour. Veuillez la recharger.",
  "text: That was saved, but the server's reply was lost. Please reload the page.": "C’est enregistré, mais la réponse du serveur s’est perdue. Veuillez recharger la page.",
  "text: The server isn't answering, so your change may not have been saved. This page will keep checking.": "Le serveur ne répond pas, et votre modification n’est peut-être pas enregistrée. La page continue de vérifier.",
  "text: The change that this page was checking on was saved after all.": "La modification en attente a bien été enregistrée.",
  "text: That was the same as your earlier try, so it's been saved only once.": "C’était identique à votre essai précédent, et n’a été enregistré qu’une fois.",
  "text: The server refused to sign you out, so you may still be signed in.": "Le serveur a refusé la déconnexion. Votre session est peut-être encore ouverte.",
  "text: The server didn't answer. Please try again.": "Le serveur n’a pas répondu. Veuillez réessayer.",
  "text: You're signed in now. Please try again.": "Votre session est ouverte. Veuillez réessayer.",
  "text: Dismiss": "Fermer",
  "text: Enter the year in full.": "Saisissez l’année en entier.",
  "text: That could be two numbers. Write {whole} or {decimal}.": "Ce nombre est ambigu. Écrivez {whole} ou {decimal}.",
  "text: This changed to “{text}” while you were editing.": "Ceci est devenu « {text} » pendant votre modification.",
  "text: This page has changed, and your text may not have been saved. You had typed: “{text}”": "La page a changé, et votre texte n’est peut-être pas enregistré. Vous aviez saisi : « {text} »",
  "text: This page changed as it loaded, so nothing was done. Please try again.": "La page a changé pendant son chargement, et rien n’a été fait. Veuillez réessayer.",
  "text: Some of what you typed was missed while the form was busy. Please check the form before you send it.": "Une partie de votre saisie a été perdue. Vérifiez le formulaire avant de l’envoyer.",
  "text: The form was busy, so it didn't take what you typed: “{text}”": "Le formulaire était occupé et n’a pas pris votre saisie : « {text} »",
  "text: The form was busy, so your last press didn't count.": "Le formulaire était occupé, et votre dernier appui n’a pas compté.",
  "text: This is required.": "Ce champ est obligatoire.",
  "text: That changed just as you pressed it, so nothing was done. Please check it and press again.": "Ceci a changé au moment de l’appui, et rien n’a été fait. Vérifiez, puis appuyez à nouveau.",
  "text: Some changes haven't been saved. Sign out anyway?": "Des modifications ne sont pas enregistrées. Se déconnecter quand même ?",
  "text: Please sign in.": "Veuillez vous connecter.",
  "text: The server refused that.": "Le serveur a refusé.",
  "text: Something went wrong.": "Une erreur s’est produite.",
  "text: The server can't be reached. Please try again.": "Le serveur est injoignable. Veuillez réessayer.",
  "text: This may or may not have been saved. Please check.": "Ceci n’a peut-être pas été enregistré. Veuillez vérifier.",
  "text: This page did not load fully.": "La page n’a pas fini de charger.",
  "text: Reload": "Recharger",
  "text: (what you haven't saved will be lost)": "(ce qui n’est pas enregistré sera perdu)",
  "text: What you had typed here has been put back.": "Votre saisie a été rétablie.",
  "text: Keep the medium to 80 characters.": "Limitez la technique à 80 caractères.",
  "text: Enter a whole amount, from 1 to a billion.": "Saisissez un montant entier, de 1 à un milliard.",
  "text: Keep the note to 500 characters.": "Limitez la note à 500 caractères.",
  "text: Keep the size to 40 characters.": "Limitez le format à 40 caractères.",
  "text: Enter a title of up to 120 characters.": "Saisissez un titre de 120 caractères au plus.",
  "text: A title can't have line breaks, tabs or other control characters.": "Un titre ne peut pas contenir de saut de ligne, de tabulation ou d’autre caractère de contrôle.",
  "text: Enter a name of up to 100 characters.": "Saisissez un nom de 100 caractères au plus.",
  "text: Keep the directions to 300 characters.": "Limitez l’adresse à 300 caractères.",
  "text: Keep the number to 30 characters.": "Limitez le numéro à 30 caractères.",
  "text: Enter a name of up to 80 characters.": "Saisissez un nom de 80 caractères au plus.",
  "text: Your password has been changed.": "Votre mot de passe a été changé.",
  "text: Current password": "Mot de passe actuel",
  "text: New password": "Nouveau mot de passe",
  "text: Change password": "Changer le mot de passe",
  "text: Your name has been changed.": "Votre nom a été changé.",
  "text: Your name": "Votre nom",
  "text: Change name": "Changer le nom",
  "text: Your account": "Votre compte",
  "text: Go to the start": "Aller à l’accueil",
  "text: Your answers haven't been saved. Leave anyway?": "Vos réponses ne sont pas enregistrées. Quitter quand même ?",
  "text: The answers that you sent earlier were saved.": "Les réponses que vous aviez envoyées sont bien enregistrées.",
  "text: Note": "Note",
  "text: Add a note, if you like": "Ajoutez une note, si vous voulez",
  "text: Thank you. The painters can see your answers now.": "Merci. Les peintres peuvent voir vos réponses.",
  "text: Due": "À confirmer",
  "text: Send the answers": "Envoyer les réponses",
  "text: These works were left with you. Once a month, please tell their painters where they are.": "Ces œuvres vous ont été confiées. Une fois par mois, merci de dire à leurs peintres où elles sont.",
  "text: The cooperative has no works with you at the moment.": "La coopérative n’a aucune œuvre chez vous en ce moment.",
  "text: Cancel": "Annuler",
  "text: Save": "Enregistrer",
  "text: My paintings": "Mes tableaux",
  "text: Next visit": "À visiter",
  "text: Venues": "Lieux",
  "text: All paintings": "Catalogue",
  "text: People": "Personnes",
  "text: Where My Paintings Hang": "Où sont mes tableaux",
  "text: Sign out": "Se déconnecter",
  "text: Account menu": "Menu du compte",
  "text: Sign in again": "Se reconnecter",
  "text: Where did you leave it?": "Où l’avez-vous déposé ?",
  "text: Venue": "Lieu",
  "text: Not listed? Add the venue first.": "Absent de la liste ? Ajoutez d’abord le lieu.",
  "text: Day you left it": "Jour du dépôt",
  "text: Note for members (optional)": "Note pour les membres (facultative)",
  "text: It's back with me": "Je l’ai récupéré",
  "text: It was sold": "Il a été vendu",
  "text: I've given it up as lost": "Je le considère comme perdu",
  "text: It's accounted for, and stays at the venue": "C’est éclairci, et il reste sur place",
  "text: What has become of it?": "Qu’est-il devenu ?",
  "text: At venues": "En dépôt",
  "text: Missing": "Manquant",
  "text: Contradictions": "Contradictions",
  "text: Longest unseen": "Plus long délai",
  "text: Where each one is, and when a member last saw it.": "Où est chacun, et quand un membre l’a vu pour la dernière fois.",
  "text: Add a painting": "Ajouter un tableau",
  "text: Add your first painting, and then say where you've left it.": "Ajoutez votre premier tableau, puis dites où vous l’avez déposé.",
  "text: With me": "Chez moi",
  "text: Sold or lost": "Vendus ou perdus",
  "text: Where to go next": "Où aller ensuite",
  "text: Venues with a contradiction come first. Then it's by the total days that their paintings have gone without a member seeing them.": "Les lieux qui ont une contradiction passent en premier. Vient ensuite le total des jours écoulés sans qu’un membre ait vu leurs tableaux.",
  "text: No paintings are at a venue, so there's nowhere to visit.": "Aucun tableau n’est en dépôt, il n’y a donc rien à visiter.",
  "text: Each piece of a bar is one painting's days. A venue's confirmation never shortens it.": "Chaque segment d’une barre représente les jours d’un tableau. La confirmation d’un lieu ne le raccourcit jamais.",
  "text: Total days unseen": "Jours sans être vus",
  "text: Record a visit": "Noter une visite",
  "text: Delete this painting?": "Supprimer ce tableau ?",
  "text: Delete it": "Le supprimer",
  "text: Delete": "Supprimer",
  "text: New painting": "Nouveau tableau",
  "text: Title": "Titre",
  "text: Medium": "Technique",
  "text: Oil on canvas": "Huile sur toile",
  "text: Size": "Format",
  "text: Asking price": "Prix demandé",
  "text: Currency": "Devise",
  "text: Gourdes": "Gourdes",
  "text: US dollars": "Dollars américains",
  "text: Edit this painting": "Modifier ce tableau",
  "text: It stays flagged until a member finds it, or its painter closes the matter.": "L’alerte reste jusqu’à ce qu’un membre le retrouve, ou que son peintre classe l’affaire.",
  "text: It was left there, but the venue says that it's gone. That moves the venue up for a visit.": "Il y a été déposé, mais le lieu dit qu’il est parti, ce qui rend la visite prioritaire.",
  "text: These accounts contradict each other, which moves the venue up for a visit.": "Ces deux versions se contredisent, ce qui rend la visite prioritaire.",
  "text: It isn't at a venue, so no days are being counted.": "Il n’est pas en dépôt, donc aucun jour n’est compté.",
  "text: History": "Historique",
  "text: Edit": "Modifier",
  "text: Close the matter": "Classer l’affaire",
  "text: Change its status": "Changer sa situation",
  "text: Leave it at a venue": "Le déposer dans un lieu",
  "text: Painter": "Peintre",
  "text: Where": "Où",
  "text: Member's visit": "Selon un membre",
  "text: Venue says": "Selon le lieu",
  "text: Days unseen": "Jours sans être vu",
  "text: Every member's works, starting with any that are missing.": "Les œuvres de tous les membres, en commençant par celles qui manquent.",
  "text: Nobody has added a painting yet.": "Personne n’a encore ajouté de tableau.",
  "text: New invitation": "Nouvelle invitation",
  "text: Their name": "Son nom",
  "text: Their email": "Son e-mail",
  "text: Send the invitation": "Envoyer l’invitation",
  "text: Their role": "Son rôle",
  "text: Their venue": "Son lieu",
  "text: A coordinator can demote or disable any other, including you.": "Un coordinateur peut rétrograder ou désactiver tous les autres, vous compris.",
  "text: The cooperative's members, and the contacts who speak for each venue.": "Les membres de la coopérative, et les contacts qui répondent pour chaque lieu.",
  "text: Invite someone": "Inviter quelqu’un",
  "text: Change role": "Changer le rôle",
  "text: Enable": "Activer",
  "text: Disable": "Désactiver",
  "text: Withdraw the invitation": "Retirer l’invitation",
  "text: Disabled": "Désactivé",
  "text: Invited": "Invité",
  "text: Active": "Actif",
  "text: Name": "Nom",
  "text: Email": "E-mail",
  "text: Role": "Rôle",
  "text: Account": "Compte",
  "text: Actions": "Actions",
  "text: Change the photo": "Changer la photo",
  "text: Add a photo, so that others can recognize it": "Ajouter une photo pour le reconnaître",
  "text: That file isn't a picture.": "Ce fichier n’est pas une image.",
  "text: Forgot your password?": "Mot de passe oublié ?",
  "text: Send a link": "Envoyer un lien",
  "text: If that address has an account, a link is on its way. We send at most one every ten minutes. If your invitation has expired, ask to be invited again.": "Si cette adresse a un compte, un lien est en route. Nous en envoyons au plus un toutes les dix minutes. Si votre invitation a expiré, demandez-en une autre.",
  "text: Back": "Retour",
  "text: Choose a password": "Choisissez un mot de passe",
  "text: Your password has been set.": "Votre mot de passe est enregistré.",
  "text: Sign in with it": "Se connecter avec",
  "text: Password": "Mot de passe",
  "text: Set password": "Enregistrer le mot de passe",
  "text: Get a new link": "Obtenir un nouveau lien",
  "text: Your session has ended.": "Votre session a expiré.",
  "text: Continue as a visitor": "Continuer comme visiteur",
  "text: Sign in": "Se connecter",
  "text: New here? Ask the cooperative's coordinator for an invitation.": "Première visite ? Demandez une invitation au coordinateur de la coopérative.",
  "text: Left for sale": "Déposé pour la vente",
  "text: Seen on the wall": "Vu au mur",
  "text: Seen in storage": "Vu en réserve",
  "text: Looked for, and not found": "Cherché, mais introuvable",
  "text: Said to be on the wall": "Déclaré au mur",
  "text: Said to be in storage": "Déclaré en réserve",
  "text: Said to be gone": "Déclaré parti",
  "text: Back with its painter": "Récupéré par son peintre",
  "text: Sold": "Vendu",
  "text: Given up as lost": "Considéré comme perdu",
  "text: Accounted for by its painter": "Éclairci par son peintre",
  "text: Choose a venue": "Choisissez un lieu",
  "text: New venue": "Nouveau lieu",
  "text: Edit this venue": "Modifier ce lieu",
  "text: Kind of place": "Type de lieu",
  "text: Town or district": "Ville ou quartier",
  "text: Address or directions": "Adresse ou itinéraire",
  "text: Phone": "Téléphone",
  "text: There are no paintings here at the moment.": "Il n’y a aucun tableau ici en ce moment.",
  "text: No contact yet. A coordinator can invite one.": "Pas encore de contact. Un coordinateur peut en inviter un.",
  "text: Paintings": "Tableaux",
  "text: Kind": "Type",
  "text: Town": "Ville",
  "text: Confirmations due": "À confirmer",
  "text: The hotels, restaurants and shops that show our work.": "Les hôtels, restaurants et boutiques qui exposent nos œuvres.",
  "text: Add a venue": "Ajouter un lieu",
  "text: There are no venues yet.": "Il n’y a pas encore de lieu.",
  "text: Mark only what you saw with your own eyes. Skip any work that you couldn't check.": "Ne notez que ce que vous avez vu de vos yeux. Passez les œuvres que vous n’avez pas pu vérifier.",
  "text: Your visit has been recorded.": "Votre visite est enregistrée.",
  "text: Day of your visit": "Jour de votre visite",
  "text: Save the visit": "Enregistrer la visite",
  "text: What the venue says, what we saw for ourselves, and where to go next.": "Ce que dit le lieu, ce que nous avons vu nous-mêmes, et où aller ensuite.",
  "text: Venue contact": "Contact d’un lieu",
  "text: Member": "Membre",
  "text: Coordinator": "Coordinateur",
  "text: Hotel": "Hôtel",
  "text: Restaurant": "Restaurant",
  "text: Shop": "Boutique",
  "text: Other": "Autre",
  "text: On the wall": "Au mur",
  "text: In storage": "En réserve",
  "text: Gone": "Parti",
  "text: With its painter": "Chez son peintre",
  "text: Lost": "Perdu",
  "text: Not found": "Introuvable",
  "text: None yet": "Pas de visite",
  "text: Nothing yet": "Pas de réponse",
  "text: Contradiction": "Contradiction",
  "text: Try again": "Réessayer",
  "text: Remove": "Retirer",
  "text: OK": "OK",
  "text: Notifications": "Notifications",
  "text: This browser is too old for this page, so parts of it may not work.": "Ce navigateur est trop ancien, et certaines parties de la page risquent de ne pas fonctionner.",
  "text: A member saw this work at {venue} on {day}. Choose that day or a later one.": "Un membre a vu cette œuvre le {day} ({venue}). Choisissez ce jour-là ou un jour ultérieur.",
  "text: A password has to be 1 to 4,096 bytes.": "Un mot de passe doit faire de 1 à 4 096 octets.",
  "text: A service that this site needs isn't available. Please try again.": "Un service nécessaire à ce site est indisponible. Veuillez réessayer.",
  "text: A work that has a history stays on record.": "Une œuvre qui a un historique reste au registre.",
  "text: Choose a venue.": "Choisissez un lieu.",
  "text: Choose the venue that they speak for.": "Choisissez le lieu que cette personne représente.",
  "text: Give just one answer for each work.": "Donnez une seule réponse par œuvre.",
  "text: One of those works is no longer at this venue. Check the list, and try again.": "Une de ces œuvres n’est plus dans ce lieu. Vérifiez la liste, puis réessayez.",
  "text: One of those works was taken away, and has been left here again. Check the list, and try again.": "Une de ces œuvres a été reprise, puis déposée ici à nouveau. Vérifiez la liste, puis réessayez.",
  "text: Some of those answers had already been saved. Check the list, and try again.": "Certaines de ces réponses étaient déjà enregistrées. Vérifiez la liste, puis réessayez.",
  "text: Only its painter can do that.": "Seul son peintre peut faire cela.",
  "text: Say where at least one work is.": "Indiquez où se trouve au moins une œuvre.",
  "text: Sign in again first.": "Reconnectez-vous d’abord.",
  "text: That account has been disabled.": "Ce compte a été désactivé.",
  "text: That account has been removed.": "Ce compte a été supprimé.",
  "text: That account needs a code to sign in, and this page can't take one.": "Ce compte exige un code, que cette page ne peut pas recevoir.",
  "text: That day hasn't come yet.": "Ce jour n’est pas encore arrivé.",
  "text: That didn't go through, because this has changed since you saw it. Please check it and try again.": "Rien n’a été fait, car ceci a changé depuis que vous l’avez vu. Vérifiez, puis réessayez.",
  "text: That doesn't fit where this work is now.": "Cela ne correspond pas à la situation actuelle de cette œuvre.",
  "text: That email address already has an account. If it's yours, sign in.": "Cette adresse a déjà un compte. Si c’est la vôtre, connectez-vous.",
  "text: That isn't a valid email address.": "Cette adresse e-mail n’est pas valide.",
  "text: That isn't a valid name or email address.": "Ce nom ou cette adresse n’est pas valide.",
  "text: That isn't your current password.": "Ce n’est pas votre mot de passe actuel.",
  "text: That isn't your password.": "Ce n’est pas votre mot de passe.",
  "text: That name or email address already has an account.": "Ce nom ou cette adresse a déjà un compte.",
  "text: That name or email address already has an account. If it's yours, sign in.": "Ce nom ou cette adresse a déjà un compte. Si c’est le vôtre, connectez-vous.",
  "text: That password is too common.": "Ce mot de passe est trop courant.",
  "text: That town already has a venue with this name.": "Cette ville a déjà un lieu de ce nom.",
  "text: That's only for a venue's contact.": "Ceci est réservé au contact d’un lieu.",
  "text: That's only for members of the cooperative.": "Ceci est réservé aux membres de la coopérative.",
  "text: That's too long ago. Check the year.": "C’est trop ancien. Vérifiez l’année.",
  "text: The password is too long. It can be at most {count} bytes.": "Le mot de passe est trop long. La limite est de {count} octets.",
  "text: The password is too long. It can have at most {count} characters.": "Le mot de passe est trop long. La limite est de {count} caractères.",
  "text: The password is too short. It needs at least {count} characters.": "Le mot de passe est trop court. Il faut au moins {count} caractères.",
  "text: There have been too many attempts. Try again later.": "Il y a eu trop de tentatives. Réessayez plus tard.",
  "text: There's no such painting.": "Ce tableau n’existe pas.",
  "text: There's no such venue.": "Ce lieu n’existe pas.",
  "text: They have paintings here, so they can't become a venue's contact.": "Cette personne a des tableaux ici, et ne peut donc pas devenir le contact d’un lieu.",
  "text: This link has been used or has expired.": "Ce lien a déjà servi ou a expiré.",
  "text: This site can't send email yet.": "Ce site ne peut pas encore envoyer d’e-mail.",
  "text: This site has no room to save that. Please try again later.": "Ce site n’a plus de place pour enregistrer cela. Réessayez plus tard.",
  "text: This work isn't with you. Mark it as back with you first.": "Cette œuvre n’est pas chez vous. Indiquez d’abord que vous l’avez récupérée.",
  "text: Those details don't match an account.": "Ces informations ne correspondent à aucun compte.",
  "text: You don't have enough storage left for that.": "Il ne vous reste pas assez d’espace pour cela.",
  "text: You sign in with your organization's account, so you can't add another way to sign in.": "Vous utilisez le compte de votre organisation, et ne pouvez pas ajouter d’autre moyen de connexion.",
  "text: “{title}” hadn't been left here by that day.": "« {title} » n’avait pas encore été déposé ici ce jour-là.",
  "site/src/words.Say.sold_for: Sold for {price}": "Vendu pour {price}",
  "site/src/timeline.Say.said_sold: Said to be sold for {price}": "Déclaré vendu pour {price}",
  "text: Only a venue can report a sale.": "Seul un lieu peut signaler une vente.",
  "text: Reported sold": "Déclaré vendu",
  "text: Reported sales": "Ventes signalées",
  "site/src/next_visit_screen.Say.reported_sold: {count} reported sold": "{count, plural, one {# déclaré vendu} other {# déclarés vendus}}",
  "site/src/painting_screen.Say.reported_sold: Reported sold for {price}. Flagged since {date}.": "Déclaré vendu pour {price}. Signalé depuis le {date}.",
  "site/src/visit_screen.Say.last_flagged: Last flagged on {date}. Only a sighting after that report clears the flag.": "Dernier signalement le {date}. L’alerte n’est levée que s’il a été vu depuis.",
  "text: Sale price": "Prix de vente",
  "text: Commission (%)": "Commission (%)",
  "site/src/venue_screen.Say.commission: Commission: {percent}%": "Commission : {percent} %",
  "text: Enter a whole percentage, from 0 to 99.": "Saisissez un pourcentage entier, de 0 à 99.",
  "text: A sale at a venue needs a price, a currency and a commission.": "Pour une vente dans un lieu, il faut un prix, une devise et une commission.",
  "site/src/sale_summary.Say.sold_on: Sold on {date}": "Vendu le {date}",
  "site/src/words.Say.commission: {sum} ({percent}%)": "{sum} ({percent} %)",
  "site/src/timeline.Say.terms: {price}, with {percent}% commission": "{price}, avec {percent} % de commission",
  "text: Commission": "Commission",
  "text: Painter's share": "Part du peintre",
  "text: Still owed": "Reste dû",
  "site/src/words.Say.payment: Payment of {sum}": "Paiement de {sum}",
  "site/src/words.Say.write_off: Write-off of {sum}": "Abandon de {sum}",
  "site/src/timeline.Say.taken_back: Taken back: {credit}": "Annulé : {credit}",
  "text: Paid": "Payé",
  "text: Written off": "Abandonné",
  "text: Already paid": "Déjà payé",
  "text: A payment for this sale stands. Take it back first.": "Un paiement est enregistré pour cette vente. Revenez d’abord dessus.",
  "text: That has already been taken back.": "Cela a déjà été annulé.",
  "text: That's more than is still owed.": "C’est plus que ce qui reste dû.",
  "text: Nothing is owed for this work.": "Rien n’est dû pour cette œuvre.",
  "site/src/money_forms.Say.owed: Still owed: {sum}": "Reste dû : {sum}",
  "text: Record a payment": "Noter un paiement",
  "text: Write off the rest": "Abandonner le reste",
  "text: Take back": "Revenir dessus",
  "text: Amount paid": "Montant payé",
  "text: Write off all that's still owed?": "Abandonner tout ce qui reste dû ?",
  "text: Take this back? Its amount will be owed again.": "Revenir dessus ? Ce montant sera de nouveau dû.",
  "text: Unpaid sales": "Ventes impayées",
  "text: Day of sale": "Jour de la vente",
  "text: Waiting": "Attente",
  "text: Total owed": "Total dû",
  "text: Venues that owe, but have no paintings": "Lieux qui doivent de l’argent, mais n’ont plus de tableaux",
  "text: Correct the sale": "Corriger la vente",
  "text: Sale corrected": "Vente corrigée",
  "text: This work has no sale to correct.": "Cette œuvre n’a pas de vente à corriger.",
  "text: Change the price, the currency or the commission.": "Modifiez le prix, la devise ou la commission.",
  "text: To change the currency, first take back what's been paid or written off.": "Pour changer de devise, revenez d’abord sur ce qui a été payé ou abandonné.",
  "text: Your share would be less than what's been paid or written off. Take some of that back first.": "Votre part serait inférieure à ce qui a été payé ou abandonné. Revenez d’abord sur un de ces montants."
}
