# sentences

Runs given-when-then scenarios, written as plain sentences, against typed steps.
