# phrase      | applications    | effect
undo          | *               | edits
select line   | editor          | harmless
align         | editor          | edits
a             | editor          | edits     # types the letter
line          | editor          | harmless
send          | mail, chat      | sends
end           | *               | harmless
write         | editor          | edits     # never active beside "right"
right         | browser         | harmless
kubectl apply | terminal        | sends
