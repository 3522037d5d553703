# Notes

## Open questions
SPEC.md is a brief, so these were decided here. The owner may want them otherwise.

- **Does a machine with a part too many pass?** No. It goes to rework, so a stray part can go back
  to the machine that lacks it.
- **What makes memory "matched"?** One model from one lot. A set counts whole or not at all, so if
  the batch can't complete it, its modules go back to stores and a whole new set is fetched.
- **Who are neighbors?** Machines that are next to each other in the batch file. They're compared
  first, but a leftover may move to any machine in the batch.
- **What about a serial number that one machine reports twice?** That machine is held, since one
  physical part could otherwise count for two requirements.

## Rules that must always hold
1. Each physical part satisfies at most one requirement.
2. A customer who bans substitutes never gets one, either as built or through rework.
3. Rework never touches a machine that already passes, or one that's on hold.
4. A serial number reported by two machines puts both on hold.
5. A machine that isn't on hold passes exactly when its parts can fill its order with none left over.
6. The rework list can be followed from top to bottom, and then every reworked machine passes.
